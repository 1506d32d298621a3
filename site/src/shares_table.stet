// Everyone's nights and share of one bill.
import avatar { Avatar }
import fields
import extra/data_table { column }
import ../../src/houses { MyHouse }
import ../../src/payments
import ../../src/statements { ShareStatus, ShownShare, Statement }
import ./marking { mark_paid }
import ./words { money }

data Row {
  id: Text,
  name: Text,
  is_waiting: Bool,
  at_home: Int,
  away: Int,
  guest_nights: Int,
  fixed: Int,
  usage: Int,
  total: Int,
  status: ShareStatus,
  may_mark_paid: Bool,
}

Row is fields.Fields

fn Row.new(share: ShownShare) -> Row {
  // An even share has no such parts, and their columns are hidden.
  (fixed, usage) = match share.charge {
    :by_nights(fixed_part, usage_part) => (Int(fixed_part), Int(usage_part))
    :even(_) => (0, 0)
  }

  ShownShare { id, name, is_waiting, lived, at_home, guest_nights, .. } = share
  Row {
    id,
    name,
    is_waiting,
    at_home,
    away: lived - at_home,
    guest_nights,
    fixed,
    usage,
    total: share.charge.total(),
    status: share.payment,
    may_mark_paid: share.may_mark_paid,
  }
}

pub view SharesTable(house: MyHouse, statement: Statement) {
  live is_even = statement.shares.any(share => share.charge is :even(_))
  live columns = [
    column("name", "Housemate"),
    column("at_home", "Nights home", numeric: true),
    column("away", "Nights away", numeric: true),
    column("guest_nights", "Guest nights", numeric: true),
    column("fixed", "Fixed", hidden: @is_even, numeric: true),
    column("usage", "For use", hidden: @is_even, numeric: true),
    column("total", "Share", numeric: true),
    column("status", "Payment", hidden: statement.stage is :open(_), cell_class: "wrap"),
  ]
  live rows = statement.shares.map(share => Row(share))
  live table = data_table.table(@rows, row => row.id, @columns, is_paged: false)

  <data_table.Table table={@table} label="Shares" class="shares in-pane">
    view cell(row, field) {
      match field {
        "name" => <NameCell row={row} is_open={statement.stage is :open(_)}/>
        "fixed" => "{money(row.fixed, house.currency)}"
        "usage" => "{money(row.usage, house.currency)}"
        "total" => <strong>{money(row.total, house.currency)}</strong>
        "status" => <StatusCell house={house} bill_id={statement.id} row={row}/>
        else => "{@table.cell_text(row, field)}"
      }
    }
  </data_table.Table>
}

view NameCell(row: Row, is_open: Bool) {
  <div class="titled">
    <Avatar name={row.name}/>
    <div>
      {row.name}
      if row.is_waiting {
        <small class="warning">
          if is_open {
            "Hasn't joined, so counted as home"
          } else {
            "Hadn't joined, so counted as home"
          }
        </small>
      }
    </div>
  </div>
}

view StatusCell(house: MyHouse, bill_id: Text, row: Row) {
  live is_paid = row.status == :paid
  live verb = if @is_paid { "Mark unpaid" } else { "Mark paid" }

  fn mark() {
    if @is_paid {
      await Server.payments.set_paid(house.id, bill_id, row.id, false)
    } else {
      _ = await mark_paid(house, bill_id, row.id)
    }
  }

  if row.status == :not_due {
    <span class="muted">"Nothing due"</span>
  } else {
    <span class="row">
      <span class="badge" class.success={@is_paid} class.warning={not @is_paid}>
        if @is_paid { "Paid" } else { "Unpaid" }
      </span>
      if row.may_mark_paid {
        <button class="small ghost" aria-label="{@verb}: {row.name}" on.click={await mark()}>
          {@verb}
        </button>
      }
    </span>
  }
}
