// The cutting sheet: the trays that reached the counter, and where each came from.

import fields
import extra/data_table
import ../desk
import ../rules/meat { TrayId }
import ./controls { NameSelect, RemoveButton }
import ./matching { ConfirmButtons, Source }
import ./learning
import ./paste_box { PasteBox }
import ./sharing { SharingDialog }
import ./weight_field { RequiredWeightField }

data Row { id: TrayId, label: Text, cut: Text?, weight: Int, is_placed: Bool }
pub Row is fields.Fields

const columns = [
  data_table.column("label", "Tray", cell_class: "wrap"),
  data_table.column("cut", "Cut"),
  data_table.column("weight", "Weight, kg"),
  data_table.column("is_placed", "Came from", width: 296),
  data_table.actions_column("Remove"),
]

pub view Sheet() {
  var hides_placed = false

  live rows = desk.week.trays.map((id, tray) => Row {
    id,
    label: tray.label,
    cut: tray.cut,
    weight: tray.weight,
    is_placed: tray.unplaced() == 0,
  })

  live shown = @rows.filter(row => not (@hides_placed and row.is_placed))
  live table = data_table.table(@shown, row => "{row.id}", columns, is_paged: false)

  <PasteBox paper={:sheet} offers_sample={@rows.is_empty()}/>
  if not @rows.is_empty() {
    <div class="row" style.column-gap="1.5rem">
      <strong class="tally">
        "{@rows.count(row => row.is_placed)} of {@rows.size.with_noun("tray", "trays")} placed"
      </strong>
      <label><input type="checkbox" checked={edit @hides_placed}/>"Hide placed trays"</label>
      <div class="row end"><ConfirmButtons/></div>
    </div>
    <data_table.Table
      table={@table}
      label="Trays"
      empty="Every tray is placed."
      class="ledger"
      cell={Cell}
    />
  }
  <SharingDialog/>
}

view Cell(row: Row, field: Text) {
  match field {
    "label" => <span class="named">
      <small class="figure muted">"{row.id + 1}"</small>" {row.label}"
    </span>
    "cut" => <NameSelect
      label="Cut in tray {row.id + 1}"
      chosen={row.cut}
      names={desk.week.yields.cuts.keys()}
      on.choose={choose_cut(row, value)}
    />
    "weight" => <RequiredWeightField
      label="Weight of tray {row.id + 1}"
      grams={row.weight}
      on.weigh={desk.change(week => week.reweigh_tray(row.id, value))}
    />
    "is_placed" => if desk.week.trays.get(row.id) is some(tray) {
      <Source id={row.id} tray={tray}/>
    }
    else => <RemoveButton
      name="tray {row.id + 1}"
      on.remove={desk.change(week => week.remove_tray(row.id))}
    />
  }
}

fn choose_cut(row: Row, cut: Text) {
  if desk.change(week => week.set_cut(row.id, cut)) {
    learning.offer_to_remember(:sheet, row.label, cut)
  }
}
