// The database keeps its rules even against statements that no route would send.
import keys { KeyChecks }
import sql
import server/scenarios
import server/test_db
import ./harbour { arrive, count, line, rule_on, wine, with_categories }

with scenarios
with Keys, KeyChecks = harbour.test_keys()

fn commits(statements: [sql.Statement]) -> Bool {
  with db.Pool = db.new_pool(), db.Db = test_db.of_scene() {
    db.transaction(tx => for statement in statements { tx.execute(statement) }) catch _ {
      return false
    }
  }

  true
}

test "the books can't disagree with the journal" {
  with_categories(() => {
    (tern, skua) = (arrive("Tern"), arrive("Skua"))
    _ = tern.declare([line(wine, 900)])
    _ = rule_on(tern.send(skua.id, [line(wine, 100)]).int_at("id"), "accept")

    expect commits(["update stock set declared = declared"])
    expect not commits(["update stock set declared = 901 where visit_id = 1"])
    expect not commits(["update stock set transferred_in = 200 where visit_id = 2"])
    expect not commits(["update entry set status = 'voided' where kind = 'transfer'"])
    expect not commits([
      "update entry set status = 'voided' where kind = 'declaration'",
      "update stock set declared = 0",
    ])
    expect not commits([
      "update entry_amount set quantity = 901 where entry_id = 1",
      "update stock set declared = 901 where visit_id = 1",
    ])
  })
}

test "a cleared yacht's books and duty can't be rewritten" {
  with_categories(() => {
    tern = arrive("Tern")
    _ = tern.declare([line(wine, 900)])
    _ = tern.clear(count([line(wine, 0)]))

    expect not commits(["update visit set is_cleared = false, cleared_by = null"])
    expect not commits(["update assessment set duty = 0"])
    expect not commits(["delete from assessment"])
    expect not commits(["delete from stock", "delete from entry_amount"])
    expect not commits(["update entry set status = 'voided'", "update stock set declared = 0"])
    expect not commits([
      "insert into entry (kind, status, visit_id, note, recorded_by) values ('loss', 'pending', 1, '', 1)",
    ])
  })
}
