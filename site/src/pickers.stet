// Form fields for choosing one of many, by typing any part of its name.
import text_search
import widgets/combobox { Option, SearchableSelect }
import ../../src/atlas { Atlas }

const most_offered = 50

pub view TownPicker(label: Str, name: HtmlName, known: Atlas) {
  live towns = known.towns.map((id, town) => Option { value: "{id}", label: town.name })

  <Picker label={label} name={name} options={@towns} noun="towns"/>
}

pub view Picker(label: Str, name: HtmlName, options: List<Option>, noun: Str) {
  var typed = ""

  <div>
    <label>
      {label}
      <SearchableSelect
        name={name}
        options={matches(options, @typed)}
        mode={:auto_highlight}
        no_options="No listed {noun} match."
        not_an_option="Choose one of the listed {noun}."
        on.search={@typed = value}
        required
      />
    </label>
  </div>
}

// Names that begin with what was typed come first.
fn matches(options: [Option], typed: Str) -> List<Option> {
  start = text_search.fold(typed)
  var found = options.filter(option => text_search.contains(option.label, typed))
  found.sort_by(option => {
    folded = text_search.fold(option.label)
    (not folded.starts_with(start), folded)
  })

  found.truncate(most_offered)
  found
}
