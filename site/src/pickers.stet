// Form fields for choosing one of many, by typing any part of its name.
import locale
import text_search
import unicode
import widgets/combobox { Combobox, Option }
import ../../src/atlas { Atlas }

// A combobox draws every option that it's given.
const most_offered = 100

// A name by which an option is found.
pub data Alias { name: Text, option: Option }

// A duplicate's name offers the town that it was merged into.
pub view TownPicker(label: Str, name: HtmlName, known: Atlas) {
  live towns = known.towns.map((id, town) => Option { value: "{id}", label: town.name })
  live aliases = known.duplicates.values().filter_map(duplicate => {
    kept = try known.towns.get(duplicate.kept)
    Alias {
      name: duplicate.town.name,
      option: Option { value: "{duplicate.kept}", label: kept.name },
    }
  })

  <Picker label={label} name={name} options={@towns} aliases={@aliases} noun="towns"/>
}

// This isn't a SearchableSelect, which refuses a name that's typed with other spaces or accents.
pub view Picker(
  label: Str,
  name: HtmlName,
  options: List<Option>,
  aliases: List<Alias> = [],
  noun: Str,
) {
  var text = ""
  var picked: Option? = none
  live is_as_picked = @picked?.label == @text
  live search = if @is_as_picked { "" } else { search_key(@text) }
  live chosen = if @is_as_picked { @picked } else { named(options, @text) }
  live labels = options.map(option => Alias { name: option.label, option })

  // Until something is typed, the options go in the order of their own labels.
  live names = if @search.is_empty() { @labels } else { @labels + aliases }
  live found = matches(@names, @search)

  fn show(option: Option?) {
    @picked = option
    @text = option?.label else ""
  }

  // Once the list is closed, Escape takes back what was typed, and only then closes a dialog.
  <div
    on.keydown.escape={
      if @text == (@picked?.label else "") { return }
      event.prevent_default()
      show(@picked)
    }
  >
    <label>
      {label}
      <Combobox
        name={name}
        text={@text}
        options={@found[..min(@found.size, most_offered)]}
        mode={:auto_highlight}
        no_options="No listed {noun} match."
        form-value={@chosen?.value else ""}
        form-problem={
          if @chosen is none and not @search.is_empty() { "Choose one of the listed {noun}." }
        }
        on.input={@text = value}
        on.pick={show(value)}
        on.reset={show(none)}
        required
      >
        view heading(_, at) {
          if at == 0 and @found.size > most_offered {
            <small class="cut-short">
              "Showing {most_offered} of {locale.number(@found.size)} {noun}. Type to find more."
            </small>
          }
        }
        view row(option) { {option.label} }
      </Combobox>
    </label>
  </div>
}

// Case, accents and extra spaces make no difference.
fn search_key(text: Str) -> Text { text_search.fold(single_spaced(text)) }

fn single_spaced(text: Str) -> Text { unicode.words(text).join(" ") }

// The one option whose whole label was typed. Old towns' names may differ only by their accents.
fn named(options: [Option], typed: Str) -> Option? {
  wanted = search_key(typed)
  var alike = options.filter(option => search_key(option.label) == wanted)
  if alike.size > 1 {
    alike.retain(it => text_search.equals_no_case(single_spaced(it.label), single_spaced(typed)))
  }

  if alike.size == 1 { alike[0] } else { none }
}

// Names that begin with what was typed come first.
fn matches(names: [Alias], search: Str) -> List<Option> {
  var found = names.filter(alias => search_key(alias.name).contains(search))
  found.sort_by(alias => {
    key = search_key(alias.name)
    (not key.starts_with(search), key)
  })

  Map.of(found, alias => (alias.option.value, alias.option)).values()
}
