// A house's bills, to sort, search and filter.
import fields
import icons { Icon }
import time { Date }
import extra/data_table { DataTable, column }
import ../../share/bill { Utility }
import ../../src/houses { MyHouse }
import ../../src/statements { ListedBill }
import ./words

data Row {
  id: Text,
  utility: Utility,
  name: Text,
  note: Text,
  ends: Date,
  period: Text,
  payer: Text,
  is_open: Bool,
  status: Text,
  total: Int,
  my_share: Int?,
}

Row is fields.Fields

fn Row.new(listed: ListedBill) -> Row {
  entered = listed.bill
  Row {
    id: listed.id,
    utility: entered.utility,
    name: entered.utility.label,
    note: entered.note,
    ends: entered.period.last,
    period: words.period(entered.period),
    payer: words.payer(listed.payer_name),
    is_open: not listed.is_closed,
    status: if listed.is_closed { "Closed" } else { "Open" },
    total: entered.total(),
    my_share: listed.my_share,
  }
}

pub view BillsTable(house: MyHouse, bills: List<ListedBill>) {
  live columns = [
    column("name", "Utility", filter: true, also_shows: ["note"]),
    column("ends", "Dates", cell_class: "squeezed", also_shows: ["period"]),
    column("payer", "Paid by", filter: true, cell_class: "squeezed"),
    column("status", "Status", filter: true),
    column("total", "Total", numeric: true, searchable: false),
    column("my_share", "Your share", numeric: true, searchable: false),
  ]
  live rows = bills.map(listed => Row(listed))
  live table = data_table.table(@rows, row => row.id, @columns, default_sort: "-ends")

  <DataTable table={@table} label="Bills">
    view cell(row, field) {
      match field {
        "name" => <BillLink house_id={house.id} row={row}/>
        "ends" => "{row.period}"
        "payer" => "{row.payer}"
        "status" => <span class="badge" class.warning={row.is_open}>{row.status}</span>
        "total" => "{words.money(row.total, house.currency)}"
        else => <strong>
          {row.my_share.map(cents => words.money(cents, house.currency)) else "None"}
        </strong>
      }
    }
  </DataTable>
}

view BillLink(house_id: Text, row: Row) {
  <div class="titled">
    <UtilityIcon utility={row.utility}/>
    <div>
      <a
        class="row-link"
        href="/houses/{house_id}/bills/{row.id}"
        aria-label="{row.name}, {row.period}"
      >
        {row.name}
      </a>
      if not row.note.is_blank() { <small class="muted">{row.note}</small> }
    </div>
  </div>
}

pub view UtilityIcon(utility: Utility) {
  <span class="utility utility-{utility.name}">
    <Icon
      name={match utility {
        :electricity => icons.zap
        :gas => icons.flame
        :water => icons.droplet
        :heating => icons.heater
        :internet => icons.wifi
        :trash => icons.recycle
        :other => icons.receipt_text
      }}
    />
  </span>
}
