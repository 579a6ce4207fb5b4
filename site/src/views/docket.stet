// The supplier's docket: the pieces that were delivered.

import fields
import icons { Icon }
import extra/data_table
import ../desk
import ../rules/meat { PieceId, letter }
import ./controls { NameSelect, RemoveButton }
import ./learning
import ./paste_box { PasteBox }
import ./steps
import ./weight_field { RequiredWeightField }

data Row { id: PieceId, label: Text, primal: Text?, weight: Int, is_delivered: Bool }
pub Row is fields.Fields

pub view Docket() {
  live rows = desk.week.pieces.map((id, piece) => Row {
    id,
    label: piece.label,
    primal: piece.primal,
    weight: piece.weight,
    is_delivered: piece.origin is none,
  })

  live columns = [
    data_table.column("label", "Piece", cell_class: "wrap"),
    data_table.column("primal", "Primal"),
    data_table.column("weight", "Weight, kg"),
    data_table.actions_column("Remove"),
  ]
  live table = data_table.table(@rows, row => "{row.id}", @columns, is_paged: false)

  <PasteBox paper={:docket} offers_sample={@rows.is_empty()}/>
  if not @rows.is_empty() {
    <data_table.Table table={@table} label="Delivered pieces" class="ledger" cell={Cell}/>
    <div class="row">
      <button class="end" on.click={steps.open(:sheet)}>
        "On to the cutting sheet"<Icon name={icons.arrow_right}/>
      </button>
    </div>
  }
}

view Cell(row: Row, field: Text) {
  match field {
    "label" => <span class="named">
      <span class="letter">{letter(row.id)}</span>
      <span>
        " {row.label}"
        if not row.is_delivered { " " <span class="badge">"brought forward"</span> }
      </span>
    </span>
    "primal" => <NameSelect
      label="Primal of {letter(row.id)}"
      chosen={row.primal}
      names={desk.week.yields.primals.keys()}
      on.choose={choose_primal(row, value)}
    />
    "weight" => <RequiredWeightField
      label="Weight of {letter(row.id)}"
      grams={row.weight}
      on.weigh={desk.change(week => week.reweigh_piece(row.id, value))}
    />
    else => <RemoveButton
      name="piece {letter(row.id)}"
      on.remove={desk.change(week => week.remove_piece(row.id))}
    />
  }
}

// The label of a piece that's brought forward may name the larger piece that it came from.
fn choose_primal(row: Row, primal: Text) {
  if desk.change(week => week.set_primal(row.id, primal)) and row.is_delivered {
    learning.offer_to_remember(:docket, row.label, primal)
  }
}
