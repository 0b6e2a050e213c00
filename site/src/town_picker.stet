import text_search
import widgets/combobox { Option, SearchableSelect }
import ../../share/geography { TownId }
import ../../src/atlas { Atlas }
import ./wording { town_name }

const most_offered = 50

// A form's field for one town, which is found by typing any part of its name.
pub view TownPicker(label: Str, name: HtmlName, known: Atlas, initial: TownId? = none) {
  var typed = ""

  <div>
    <label>
      {label}
      <SearchableSelect
        name={name}
        options={matches(known, @typed)}
        initial={initial.map(id => option(known, id))}
        mode={:auto_highlight}
        no_options="No listed town has that name."
        not_an_option="Choose one of the listed towns."
        on.search={@typed = value}
        required
      />
    </label>
  </div>
}

// Names that begin with what was typed come first.
fn matches(known: Atlas, typed: Str) -> List<Option> {
  start = text_search.fold(typed)
  var found = known.towns.map((id, _) => option(known, id))
  found.retain(town => text_search.contains(town.label, typed))
  found.sort_by(town => {
    folded = text_search.fold(town.label)
    (not folded.starts_with(start), folded)
  })

  found.truncate(most_offered)
  found
}

fn option(known: Atlas, id: TownId) -> Option {
  Option { value: "{id}", label: town_name(known, id) }
}
