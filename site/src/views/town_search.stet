// A field that finds a town by name.
import text_search
import unicode
import widgets/combobox { Combobox }
import ../made_up/state { towns }
import ../rules/name_order { alphabetical }
import ../rules/town { town_numbers }

const by_name: List<Size> =
  town_numbers(towns.size).sorted_by(number => alphabetical(towns[number].name))

// `on.escape` is called for an Escape that's pressed while the field is empty.
pub view TownSearch(on.pick: Size, on.escape) {
  var typed = ""

  live matches =
    by_name.filter(number => text_search.contains(towns[number].name, unicode.trim(@typed)))

  <Combobox
    aria-label="Find a town"
    placeholder="Find a town"
    text={@typed}
    options={@matches}
    mode={:auto_highlight}
    on.input={@typed = value}
    on.keydown.escape={if @typed.is_empty() { on.escape() }}
    on.pick={
      @typed = ""
      on.pick(value)
    }
  >
    view row(number) { {towns[number].name} }
  </Combobox>
}
