// Form fields for choosing one of many, by typing any part of its name.
import text_search
import widgets/combobox { Option, SearchableSelect }
import ../../src/atlas { Atlas }

const most_offered = 50

// A name by which an option is found.
pub data Alias { name: Text, option: Option }

// A duplicate's name offers the town that it was merged into.
pub view TownPicker(label: Str, name: HtmlName, known: Atlas) {
  live towns = known.towns.map((id, town) => Option { value: "{id}", label: town.name })
  live aliases = known.duplicates.values().filter_map(duplicate => {
    kept = try known.towns.get(duplicate.kept)
    Alias {
      name: duplicate.town.name,
      option: Option { value: "{duplicate.kept}", label: kept.name },
    }
  })

  <Picker label={label} name={name} options={@towns} aliases={@aliases} noun="towns"/>
}

pub view Picker(
  label: Str,
  name: HtmlName,
  options: List<Option>,
  aliases: List<Alias> = [],
  noun: Str,
) {
  var typed = ""
  live labels = options.map(option => Alias { name: option.label, option })

  // Until something is typed, the options go in the order of their own labels.
  live names = if @typed.is_blank() { @labels } else { @labels + aliases }

  <div>
    <label>
      {label}
      <SearchableSelect
        name={name}
        options={matches(@names, @typed)}
        mode={:auto_highlight}
        no_options="No listed {noun} match."
        not_an_option="Choose one of the listed {noun}."
        on.search={@typed = value}
        required
      />
    </label>
  </div>
}

// Names that begin with what was typed come first.
fn matches(names: [Alias], typed: Str) -> List<Option> {
  start = text_search.fold(typed)
  var found = names.filter(alias => text_search.contains(alias.name, typed))
  found.sort_by(alias => {
    folded = text_search.fold(alias.name)
    (not folded.starts_with(start), folded)
  })

  var offered = Map.of(found, alias => (alias.option.value, alias.option)).values()
  offered.truncate(most_offered)
  offered
}
