// The editable table of primals and cuts.

import fields
import text_search
import extra/data_table
import widgets/combobox { Option }
import widgets/toasts
import ../desk
import ../rules/yields { BeefPercent, Cut, Primal, parse_beef_percent }
import ./controls { RemoveButton }

data PrimalRow { name: Text, primal: Primal }
pub PrimalRow is fields.Fields

data CutRow { name: Text, cut: Cut }
pub CutRow is fields.Fields

fn chips_column(field: Str, label: Str, width: data_table.Width) -> data_table.Column {
  data_table.column(field, label, width: width, cell_class: "wrap roomy", has_data: false)
}

const primal_columns = [
  data_table.column("name", "Primal", width: 125, cell_class: "wrap"),
  chips_column("cuts", "Can yield", 400),
  chips_column("names", "Also written as", 280),
  data_table.actions_column("Remove"),
]

const cut_columns = [
  data_table.column("name", "Cut"),
  chips_column("names", "Also written as", 380),
  data_table.column("cut.is_from_trim", "Made from trim"),
  data_table.column("cut.beef_percent", "Beef, %", searchable: false),
  data_table.actions_column("Remove"),
]

// The table shows either its primals or its cuts.
type Half = primal | cut

pub view YieldTable() {
  var half = Half.primal

  live primal_rows = desk.week.yields.primals.map((name, primal) => PrimalRow { name, primal })
  live cut_rows = desk.week.yields.cuts.map((name, cut) => CutRow { name, cut })
  live primals = data_table.table(@primal_rows, row => row.name, primal_columns, is_paged: false)
  live cuts = data_table.table(@cut_rows, row => row.name, cut_columns, is_paged: false)

  <p>
    "A tray can only be matched to a primal that yields its cut. Pasted lines are recognized by these names, in any order and with a slip of spelling. Only the beef in a cut counts on a ticket, so give sausages and burgers their percentage under Cuts. The table carries over to next week."
  </p>
  <div class="row">
    <div class="segmented" role="group" aria-label="Part of the table">
      <button aria-pressed={@half == :primal} on.click={@half = :primal}>"Primals"</button>
      <button aria-pressed={@half == :cut} on.click={@half = :cut}>"Cuts"</button>
    </div>
    match @half {
      :primal => <data_table.Search table={@primals} label="Find a primal"/>
      :cut => <data_table.Search table={@cuts} label="Find a cut"/>
    }
    <AddForm key={@half} half={@half}/>
  </div>
  match @half {
    :primal => <data_table.Table
      table={@primals}
      label="What each primal yields"
      class="ledger"
      cell={PrimalCell}
    />
    :cut => <data_table.Table
      table={@cuts}
      label="What each cut is called"
      class="ledger"
      cell={CutCell}
    />
  }
}

view AddForm(half: Half) {
  var name = ""

  fn add() {
    var yields = copy desk.week.yields
    (if half == :primal { yields.add_primal(@name) } else { yields.add_cut(@name) }) catch bad {
      return toasts.show(
        if bad is :taken(other) {
          "The table already has {other}."
        } else {
          "Type its name first."
        },
        kind: :error,
      )
    }

    desk.change_yields(it => it = copy yields)
    next = if half == :primal {
      "say what it can yield"
    } else {
      "add it to the primals that yield it"
    }

    toasts.show("Added {@name.trim()} at the end of the table. Now {next}.")
    @name = ""
  }

  <form class="row end" on.submit={add()}>
    <input aria-label="New {half.name}" placeholder="New {half.name}" value={edit @name}/>
    <button>"Add"</button>
  </form>
}

view PrimalCell(row: PrimalRow, field: Text) {
  match field {
    "name" => <strong>{row.name}</strong>
    "cuts" => <CutChooser
      label="Cuts from {row.name}"
      chosen={row.primal.cuts}
      on.change={desk.change_yields(it => it.primals[row.name].cuts = copy value)}
    />
    "names" => <OtherNames
      row={row.name}
      names={row.primal.other_names}
      on.change={desk.change_yields(it => it.primals[row.name].other_names = copy value)}
    />
    else => <RemoveButton
      name="the primal {row.name}"
      on.remove={desk.change_yields(it => it.remove_primal(row.name))}
    />
  }
}

view CutCell(row: CutRow, field: Text) {
  match field {
    "name" => <strong>{row.name}</strong>
    "names" => <OtherNames
      row={row.name}
      names={row.cut.other_names}
      on.change={desk.change_yields(it => it.cuts[row.name].other_names = copy value)}
    />
    "cut.is_from_trim" => <input
      type="checkbox"
      aria-label="{row.name} is made from trim"
      checked={row.cut.is_from_trim}
      on.change={desk.change_yields(it => it.cuts[row.name].is_from_trim = checked)}
    />
    "cut.beef_percent" => <BeefField
      cut={row.name}
      percent={row.cut.beef_percent}
      on.change={desk.change_yields(it => it.cuts[row.name].beef_percent = value)}
    />
    else => <RemoveButton
      name="the cut {row.name}"
      on.remove={desk.change_yields(it => it.remove_cut(row.name))}
    />
  }
}

// Text that isn't a percentage is turned down, and the field goes back to `percent`.
view BeefField(cut: Str, percent: BeefPercent, on.change: BeefPercent) {
  fn enter(typed: Str) {
    entered = parse_beef_percent(typed) else return toasts.show(
      "The beef in {cut} has to be a whole number from 1 to 100, like 70 or 70%. Nothing was changed.",
      kind: :error,
    )
    on.change(entered)
  }

  <input
    class="figure"
    inputmode="numeric"
    autocomplete="off"
    aria-label="Beef in {cut}, %"
    value="{percent}"
    on.change={enter(value)}
  />
}

view CutChooser(label: Str, chosen: [Text], on.change: List<Text>) {
  var search = ""

  live found = desk.week.yields.cuts.keys().filter(cut => text_search.contains(cut, @search))

  <combobox.MultiSelect
    aria-label={label}
    placeholder="Add…"
    chosen={options(chosen)}
    options={options(@found)}
    on.search={@search = value}
    on.change={on.change(value.map(it => it.value))}
  />
}

view OtherNames(row: Str, names: [Text], on.change: List<Text>) {
  <combobox.MultiSelect
    aria-label="Other names for {row}"
    placeholder="Add…"
    allows_custom={true}
    chosen={options(names)}
    options={[]}
    on.change={on.change(value.map(it => it.value))}
  />
}

fn options(names: [Text]) -> List<Option> { names.map(name => Option { value: name, label: name }) }
