// The database keeps its rules even against statements that no route would send.
import keys { KeyChecks }
import sql
import server/scenarios
import server/test_db
import ./harbour { arrive, count, line, rule_on, wine, with_categories }

with scenarios
with Keys, KeyChecks = harbour.test_keys()

// Tells whether the statements, in one transaction, are refused by the rule with this name.
fn breaks(rule: Str, statements: [sql.Statement]) -> Bool {
  with db.Pool = db.new_pool(), db.Db = test_db.of_scene() {
    db.transaction(tx => for statement in statements { tx.execute(statement) }) catch e {
      return e.cause == :constraint(rule) or "{e}" == "it broke the rule {rule}"
    }
  }

  false
}

test "the books can't disagree with the journal" {
  with_categories(() => {
    (tern, skua) = (arrive("Tern"), arrive("Skua"))
    _ = tern.declare([line(wine, 900)])
    _ = rule_on(tern.send(skua.id, [line(wine, 100)]).int_at("id"), "accept")

    expect breaks("stock_matches_journal", ["update stock set declared = 901 where visit_id = 1"])
    expect breaks("transfers_arrive_whole", [
      "update stock set transferred_in = 200 where visit_id = 2",
    ])
    expect breaks("stock_matches_journal", [
      "update entry set status = 'voided' where kind = 'transfer'",
    ])
    expect breaks("stock_check", [
      "update entry set status = 'voided' where kind = 'declaration'",
      "update stock set declared = 0",
    ])
    expect breaks("amount_is_final", [
      "update entry_amount set quantity = 901 where entry_id = 1",
      "update stock set declared = 901 where visit_id = 1",
    ])
  })
}

test "a cleared yacht's books and duty can't be rewritten" {
  with_categories(() => {
    tern = arrive("Tern")
    _ = tern.declare([line(wine, 900)])
    _ = tern.clear(count([line(wine, 0)]))

    expect breaks("cleared_visit_is_final", [
      "update visit set is_cleared = false, cleared_by = null",
    ])
    expect breaks("assessment_is_final", ["update assessment set duty = 0"])
    expect breaks("assessment_is_kept", ["delete from assessment"])
    expect breaks("amount_is_kept", ["delete from stock", "delete from entry_amount"])
    expect breaks("cleared_stock_is_final", [
      "update entry set status = 'voided'",
      "update stock set declared = 0",
    ])
    expect breaks("no_entry_after_clearance", [
      "insert into entry (kind, status, visit_id, note, recorded_by) values ('loss', 'pending', 1, '', 1)",
    ])
  })
}
