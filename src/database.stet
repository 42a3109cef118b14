// The tables. `stet test` checks every statement in the program against them.
//
// The steps below are a history, and those marked DROPPED no longer hold. These are the rules that
// hold today, under the numbers of the rules in NOTES.md that they serve. Plain column checks and
// keys aren't listed. When you add or drop a rule, change this list too.
//
// 1. Nobody earns on two yachts for one day
//      one_yacht_a_day, passport_has_one_spelling
// 2. A release fits the allowance, and what's under seal
//      unsealing_within_each_days_credit, unsealed_by_today, new_books_have_no_release,
//      stock_check (Postgres's name for the check in `create table stock`)
// 3. Stores are counted once
//      stock_follows_journal, transfers_arrive_whole, accepted_amount_has_books,
//      accepted_entry_has_books, amount_is_final, amount_is_kept, entry_is_kept, stock_is_kept,
//      stock_keeps_its_key
// 4. Duty is on just what isn't covered
//      assessment_follows_books_and_count, assessment_has_each_days_earnings,
//      assessment_has_the_days_rate, clearance_assesses_all_books
// 5. Only an officer seals, opens, accepts or clears
//      only_officers_take_stores_out, only_officers_accept, only_officers_clear,
//      entry_keeps_its_author, entry_keeps_who_accepted, new_entry_is_undecided, new_visit_is_open
// 7. A cleared yacht's records never change
//      clearance_ends_stays, clearance_leaves_nothing_pending, assessed_only_at_clearance,
//      cleared_visit_is_final, cleared_stay_is_final, cleared_entry_is_final,
//      cleared_stock_is_final, assessment_is_final, visit_is_kept, cleared_stay_is_kept,
//      assessment_is_kept, no_stay_after_clearance, no_entry_after_clearance,
//      no_amount_after_clearance, no_stock_after_clearance
// 9 and 15. A seal's number is used once, in any spelling
//      new_seal_is_unused_in_any_spelling
// 10 and 15. A wrong or missing seal is a breach, in any spelling
//      seal_is_as_left_or_a_breach, locker_entry_is_checked_once, only_lockers_have_seals
// 11. No more is put back than was released
//      put_back_was_released, stock_follows_journal
// 16. A yacht never arrives before it last departed
//      arrival_follows_departures, moved_arrival_follows_departures
// Other rules, about a visit's days
//      one_open_visit, arrival_is_never_later, clearance_follows_unsealings,
//      sealing_has_seal_and_day
//
// Only the server keeps rules 6, 8, 12, 13 and 14.
import server/db
import server/db_rules
import server/idempotency_sql

pub type Migrations {}

// At startup the server runs any of these that it hasn't run before. To change a table, add a step
// at the end, and never edit one that has run. For a rule that spans rows, such as a total, add a
// step from server/db_rules (`stet doc SQL-RULES.checked`).
pub Migrations is db.Schema {
  steps = [
    // Another app has another id, so neither starts on the other's database. Only change it if you
    // copy this project to begin a new app.
    db.app_id("b3b405f1339f834a"),
    idempotency_sql.create_table,
    db.step(
      "create_account",
      """
        create table account (
          id bigserial primary key,
          name text not null,
          role text not null check (role in ('supplier', 'captain', 'officer', 'admin')),
          token_hash bytea unique);
        insert into account (name, role) values ('admin', 'admin')
        """,
    ),
    db.step(
      "create_category",
      """
        create table category (
          id bigserial primary key,
          name text not null unique,
          base_unit text not null check (base_unit in ('ml', 'g', 'piece')))
        """,
    ),
    db.step(
      "create_rate",
      """
        create table rate (
          category_id bigint not null references category,
          starts_on date not null,
          crew bigint not null check (crew >= 0),
          guest bigint not null check (guest >= 0),
          child bigint not null check (child >= 0),
          duty_per_1000 numeric(8, 2) not null check (duty_per_1000 >= 0),
          primary key (category_id, starts_on))
        """,
    ),
    db.step(
      "create_visit",
      """
        create table visit (
          id bigserial primary key,
          yacht text not null,
          country text not null,
          number text not null,
          captain_id bigint not null references account,
          arrived_on date not null,
          departs_on date not null check (departs_on >= arrived_on),
          is_cleared boolean not null default false);
        create unique index one_open_visit on visit (country, number) where not is_cleared;
        create index visit_by_captain on visit (captain_id, id)
        """,
    ),
    db_rules.on_update("cleared_visit_is_final", "visit", "not old.is_cleared"),
    db.step(
      "create_stay",
      """
        create extension if not exists btree_gist;
        create table stay (
          id bigserial primary key,
          visit_id bigint not null references visit,
          name text not null,
          country text not null,
          number text not null,
          capacity text not null check (capacity in ('crew', 'guest', 'child')),
          first_day date not null,
          last_day date check (last_day >= first_day),
          constraint one_yacht_a_day exclude using gist
            (number with =, country with =, daterange(first_day, last_day, '[]') with &&));
        create index stay_by_visit on stay (visit_id, id)
        """,
    ),
    // add_sealings replaces the check on an entry's kind.
    db.step(
      "create_journal",
      """
        create table entry (
          id bigserial primary key,
          kind text not null
            check (kind in ('declaration', 'delivery', 'unsealing', 'loss', 'transfer')),
          status text not null check (status in ('pending', 'accepted', 'rejected', 'voided')),
          visit_id bigint not null references visit,
          to_visit_id bigint references visit check (to_visit_id <> visit_id),
          note text not null,
          recorded_by bigint not null references account,
          recorded_at timestamptz not null default now(),
          check ((kind = 'transfer') = (to_visit_id is not null)));
        create index entry_by_visit on entry (visit_id, id);
        create index entry_by_receiver on entry (to_visit_id, id) where to_visit_id is not null;
        create index entry_by_author on entry (recorded_by, id);

        create table entry_amount (
          entry_id bigint not null references entry,
          category_id bigint not null references category,
          quantity bigint not null check (quantity >= 0),
          primary key (entry_id, category_id));

        create table stock (
          visit_id bigint not null references visit,
          category_id bigint not null references category,
          declared bigint not null,
          delivered bigint not null,
          transferred_in bigint not null,
          transferred_out bigint not null,
          released bigint not null,
          lost bigint not null,
          primary key (visit_id, category_id),
          check (transferred_out + released + lost <= declared + delivered + transferred_in))
        """,
    ),
    db_rules.on_update("amount_is_final", "entry_amount", "false"),
    // DROPPED below, for stock_follows_journal.
    db_rules.always(
      "stock_matches_journal",
      "stock",
      """
        (declared, delivered, transferred_out, released, lost) = (
          select
            coalesce(sum(amount.quantity) filter (where entry.kind = 'declaration'), 0),
            coalesce(sum(amount.quantity) filter (where entry.kind = 'delivery'), 0),
            coalesce(sum(amount.quantity) filter (where entry.kind = 'transfer'), 0),
            coalesce(sum(amount.quantity) filter (where entry.kind = 'unsealing'), 0),
            coalesce(sum(amount.quantity) filter (where entry.kind = 'loss'), 0)
          from entry join entry_amount amount on amount.entry_id = entry.id
          where entry.visit_id = stock.visit_id and amount.category_id = stock.category_id
            and entry.status = 'accepted')
        """,
    ),
    // add_sealings replaces this check.
    db.step(
      "add_seals",
      """
        alter table entry add locker text, add new_seal text,
          add check ((kind = 'unsealing') = (locker is not null))
        """,
    ),
    db.step(
      "add_decisions",
      """
        alter table entry add decided_by bigint references account, add decided_at timestamptz;
        create index pending_entry on entry (id) where status = 'pending'
        """,
    ),
    db_rules.always(
      "transfers_arrive_whole",
      "stock",
      """
        transferred_in = (
          select coalesce(sum(amount.quantity), 0)
          from entry join entry_amount amount on amount.entry_id = entry.id
          where entry.to_visit_id = stock.visit_id and amount.category_id = stock.category_id
            and entry.status = 'accepted')
        """,
    ),
    db.step(
      "add_voids",
      "alter table entry add voided_by bigint references account, add voided_at timestamptz",
    ),
    db.step(
      "create_assessment",
      """
        alter table visit add cleared_by bigint references account,
          add check (is_cleared = (cleared_by is not null));

        create table assessment (
          visit_id bigint not null references visit,
          category_id bigint not null references category,
          should_remain bigint not null,
          counted bigint not null,
          gap bigint not null,
          earned bigint not null,
          may_release bigint not null,
          dutiable bigint not null,
          duty_per_1000 numeric(8, 2) not null,
          duty numeric(17, 2) not null,
          primary key (visit_id, category_id))
        """,
    ),
    db_rules.on_insert(
      "no_entry_after_clearance",
      "entry",
      """
        not exists (
          select 1 from visit where visit.id in (new.visit_id, new.to_visit_id) and visit.is_cleared)
        """,
    ),
    db_rules.on_update(
      "cleared_stock_is_final",
      "stock",
      "not (select visit.is_cleared from visit where visit.id = old.visit_id)",
    ),
    db_rules.on_update("assessment_is_final", "assessment", "false"),
    db_rules.on_delete("assessment_is_kept", "assessment", "false"),
    db_rules.on_delete("amount_is_kept", "entry_amount", "false"),

    // A clearance ends the stays that run past it, and drops those that begin later. It leaves none
    // of either, so after it these rules allow no change at all.
    db_rules.on_update(
      "clearance_ends_stays",
      "visit",
      """
        not new.is_cleared or not exists (
          select 1 from stay
          where stay.visit_id = new.id and (stay.last_day is null or stay.last_day > new.departs_on))
        """,
    ),
    db_rules.on_insert(
      "no_stay_after_clearance",
      "stay",
      "not (select visit.is_cleared from visit where visit.id = new.visit_id)",
    ),
    db_rules.on_update(
      "cleared_stay_is_final",
      "stay",
      """
        new.visit_id = old.visit_id and exists (
          select 1 from visit
          where visit.id = old.visit_id and (not visit.is_cleared or (
            (old.last_day is null or old.last_day > visit.departs_on)
            and new.last_day = visit.departs_on)))
        """,
    ),
    db_rules.on_delete(
      "cleared_stay_is_kept",
      "stay",
      """
        not exists (
          select 1 from visit
          where visit.id = old.visit_id and visit.is_cleared and old.first_day <= visit.departs_on)
        """,
    ),
    // A row's xmin is the transaction that last wrote it, which for a cleared visit is its
    // clearance.
    db_rules.on_insert(
      "assessed_only_at_clearance",
      "assessment",
      """
        exists (
          select 1 from assessment saved join visit on visit.id = saved.visit_id
          where saved.visit_id = new.visit_id and saved.category_id = new.category_id
            and visit.is_cleared and visit.xmin = saved.xmin)
        """,
    ),
    db_rules.on_update(
      "clearance_leaves_nothing_pending",
      "visit",
      """
        not new.is_cleared or not (
          exists (select 1 from entry where entry.visit_id = new.id and entry.status = 'pending')
          or exists (select 1 from entry where entry.to_visit_id = new.id and entry.status = 'pending'))
        """,
    ),
    db_rules.on_update(
      "cleared_entry_is_final",
      "entry",
      """
        (new.kind, new.visit_id, new.to_visit_id)
          is not distinct from (old.kind, old.visit_id, old.to_visit_id)
        and not exists (select 1 from visit where visit.id = old.visit_id and visit.is_cleared)
        and not exists (select 1 from visit where visit.id = old.to_visit_id and visit.is_cleared)
        """,
    ),
    db_rules.on_insert(
      "no_amount_after_clearance",
      "entry_amount",
      """
        not exists (
          select 1 from entry join visit on visit.id in (entry.visit_id, entry.to_visit_id)
          where entry.id = new.entry_id and visit.is_cleared)
        """,
    ),
    db_rules.on_insert(
      "no_stock_after_clearance",
      "stock",
      "not (select visit.is_cleared from visit where visit.id = new.visit_id)",
    ),
    db_rules.on_update(
      "stock_keeps_its_key",
      "stock",
      "new.visit_id = old.visit_id and new.category_id = old.category_id",
    ),
    db_rules.on_delete("stock_is_kept", "stock", "false"),
    db_rules.on_delete("entry_is_kept", "entry", "false"),
    db_rules.on_delete("visit_is_kept", "visit", "false"),

    // DROPPED below, for assessment_has_each_days_earnings.
    db_rules.on_insert(
      "assessment_has_what_was_earned",
      "assessment",
      """
        new.earned = (
          select coalesce(sum(
            people.heads
            * greatest(
              least(people.last_day, terms.ends_on, visit.departs_on)
                - greatest(people.first_day, terms.starts_on) + 1,
              0)
            * case people.capacity
              when 'crew' then terms.crew when 'guest' then terms.guest else terms.child end), 0)
          from visit,
            (select capacity, first_day, last_day, count(*) as heads from stay
              where stay.visit_id = new.visit_id group by capacity, first_day, last_day) people,
            (select starts_on, lead(starts_on) over (order by starts_on) - 1 as ends_on,
                crew, guest, child
              from rate where rate.category_id = new.category_id) terms
          where visit.id = new.visit_id)
        """,
    ),
    db_rules.on_insert(
      "assessment_has_the_days_rate",
      "assessment",
      """
        new.duty_per_1000 = (
          select rate.duty_per_1000 from rate, visit
          where rate.category_id = new.category_id and visit.id = new.visit_id
            and rate.starts_on <= visit.departs_on
          order by rate.starts_on desc limit 1)
        """,
    ),
    // DROPPED below, for assessment_follows_books_and_count.
    db_rules.on_insert(
      "assessment_follows_the_books",
      "assessment",
      """
        (select new.counted >= 0
          and new.should_remain = books.kept - books.released
          and new.gap = new.should_remain - new.counted
          and new.dutiable = greatest(books.kept - new.counted - new.earned, 0)
          and new.duty = trunc(new.dutiable * new.duty_per_1000 * 0.001, 2)
          and new.may_release = greatest(0, least(
            new.counted, new.should_remain, new.earned - books.released - greatest(new.gap, 0)))
        from (
          select coalesce(sum(released), 0) as released,
            coalesce(sum(declared + delivered + transferred_in - transferred_out - lost), 0) as kept
          from stock
          where stock.visit_id = new.visit_id and stock.category_id = new.category_id) books)
        """,
    ),
    db_rules.on_update(
      "clearance_assesses_all_books",
      "visit",
      """
        not new.is_cleared or not exists (
          select 1 from stock
          where stock.visit_id = new.id and not exists (
            select 1 from assessment
            where assessment.visit_id = new.id and assessment.category_id = stock.category_id))
        """,
    ),

    // The database doesn't know the island's day, so an unsealing says. That's at most a day past
    // UTC's.
    db.step(
      "add_unsealed_on",
      """
        alter table entry add unsealed_on date constraint unsealed_by_today
          check (unsealed_on <= (recorded_at at time zone 'UTC')::date + 1)
        """,
    ),
    // DROPPED below, for a rule that's now unsealing_within_each_days_credit.
    db_rules.on_update(
      "release_within_allowance",
      "stock",
      """
        new.released <= old.released or new.released <= (
          select coalesce(sum(
            people.heads
            * greatest(
              least(people.last_day, terms.ends_on, horizon.last_day)
                - greatest(people.first_day, terms.starts_on) + 1,
              0)
            * case people.capacity
              when 'crew' then terms.crew when 'guest' then terms.guest else terms.child end), 0)
          from
            (select max(greatest(visit.departs_on, (
                select coalesce(entry.unsealed_on, (entry.recorded_at at time zone 'UTC')::date + 1)
                from entry where entry.visit_id = new.visit_id and entry.kind = 'unsealing'
                order by entry.id desc limit 1))) as last_day
              from visit where visit.id = new.visit_id) horizon,
            (select capacity, first_day, last_day, count(*) as heads from stay
              where stay.visit_id = new.visit_id group by capacity, first_day, last_day) people,
            (select starts_on, lead(starts_on) over (order by starts_on) - 1 as ends_on,
                crew, guest, child
              from rate where rate.category_id = new.category_id) terms)
        """,
    ),
    db_rules.on_insert("new_books_have_no_release", "stock", "new.released = 0"),

    // The books' own rules only look at the rows that there are. These say that none is missing.
    db_rules.on_insert(
      "accepted_amount_has_books",
      "entry_amount",
      """
        not exists (
          select 1 from entry
          where entry.id = new.entry_id and entry.status = 'accepted'
            and num_nonnulls(entry.visit_id, entry.to_visit_id) > (
              select count(*) from stock
              where stock.category_id = new.category_id
                and stock.visit_id in (entry.visit_id, entry.to_visit_id)))
        """,
    ),
    db_rules.on_update(
      "accepted_entry_has_books",
      "entry",
      """
        new.status <> 'accepted' or not exists (
          select 1 from entry_amount amount
          where amount.entry_id = new.id and num_nonnulls(new.visit_id, new.to_visit_id) > (
            select count(*) from stock
            where stock.category_id = amount.category_id
              and stock.visit_id in (new.visit_id, new.to_visit_id)))
        """,
    ),
    db_rules.on_insert(
      "only_officers_take_stores_out",
      "entry",
      """
        new.kind in ('declaration', 'delivery')
        or (new.kind in ('loss', 'transfer') and new.status = 'pending')
        or (select role in ('officer', 'admin') from account where account.id = new.recorded_by)
        """,
    ),
    db_rules.on_update(
      "only_officers_accept",
      "entry",
      """
        new.status <> 'accepted' or old.status = 'accepted'
        or (select role in ('officer', 'admin') from account where account.id = new.decided_by)
        """,
    ),
    db_rules.on_update(
      "only_officers_clear",
      "visit",
      """
        not new.is_cleared
        or (select role in ('officer', 'admin') from account where account.id = new.cleared_by)
        """,
    ),
    // one_yacht_a_day compares passports by their spelling.
    db.step(
      "spell_passports_one_way",
      """
        alter table stay add constraint passport_has_one_spelling
          check (country collate "C" ~ '^[A-Z]\{3}$' and number collate "C" ~ '^[A-Z0-9]+$')
        """,
    ),
    db_rules.on_insert("new_visit_is_open", "visit", "not new.is_cleared"),
    db.step(
      "index_entry_by_status",
      "create index concurrently if not exists entry_by_status on entry (status, id)",
    ),

    // The only_officers rules look at the write that unseals or accepts. These keep what it said.
    db_rules.on_update("entry_keeps_its_author", "entry", "new.recorded_by = old.recorded_by"),
    db_rules.on_insert(
      "new_entry_is_undecided",
      "entry",
      "new.decided_by is null and new.status in ('pending', 'accepted')",
    ),
    db_rules.on_update(
      "entry_keeps_who_accepted",
      "entry",
      """
        (old.status <> 'accepted' and new.status <> 'voided')
        or (old.status = 'accepted' and new.decided_by is not distinct from old.decided_by)
        """,
    ),

    // A surplus at the count offsets nothing. Saved assessments aren't checked again.
    db_rules.on_insert(
      "assessment_follows_books_and_count",
      "assessment",
      """
        (select new.counted >= 0
          and new.should_remain = books.kept - books.released
          and new.gap = new.should_remain - new.counted
          and new.dutiable = greatest(books.released + greatest(new.gap, 0) - new.earned, 0)
          and new.duty = trunc(new.dutiable * new.duty_per_1000 * 0.001, 2)
          and new.may_release = greatest(0, least(
            new.counted, new.should_remain, new.earned - books.released - greatest(new.gap, 0)))
        from (
          select coalesce(sum(released), 0) as released,
            coalesce(sum(declared + delivered + transferred_in - transferred_out - lost), 0) as kept
          from stock
          where stock.visit_id = new.visit_id and stock.category_id = new.category_id) books)
        """,
    ),
    db_rules.drop("assessment_follows_the_books"),
    db_rules.on_update(
      "clearance_follows_unsealings",
      "visit",
      """
        not new.is_cleared or not exists (
          select 1 from entry
          where entry.visit_id = new.id and entry.status = 'accepted'
            and entry.unsealed_on > new.departs_on)
        """,
    ),
    db.step(
      "index_visit_by_registration",
      "create index concurrently if not exists visit_by_registration on visit (number, country)",
    ),
    db_rules.on_insert(
      "arrival_follows_departures",
      "visit",
      """
        not exists (
          select 1 from visit earlier
          where earlier.country = new.country and earlier.number = new.number
            and earlier.id <> new.id and earlier.is_cleared and earlier.departs_on > new.arrived_on)
        """,
    ),
    db.step(
      "add_found_seals",
      """
        alter table entry add found_seal text, add breach boolean not null default false,
          add constraint only_lockers_have_seals
            check (locker is not null or (new_seal is null and found_seal is null and not breach))
        """,
    ),
    // DROPPED below, for seal_is_as_left_or_a_breach.
    db_rules.on_insert(
      "wrong_seal_is_a_breach",
      "entry",
      """
        new.locker is null or new.breach
        or upper(translate(new.found_seal, ' .-', '') collate "C") is not distinct from (
          select nullif(upper(translate(earlier.new_seal, ' .-', '') collate "C"), '')
          from entry earlier
          where earlier.visit_id = new.visit_id and earlier.id <> new.id
            and earlier.status = 'accepted'
            and upper(translate(earlier.locker, ' .-', '') collate "C")
              = upper(translate(new.locker, ' .-', '') collate "C")
          order by earlier.id desc limit 1)
        """,
    ),
    // A locker's entry is only checked as it's added, so it can't be changed or accepted later.
    db_rules.on_update(
      "locker_entry_is_checked_once",
      "entry",
      """
        (new.locker, new.found_seal, new.breach, new.new_seal)
          is not distinct from (old.locker, old.found_seal, old.breach, old.new_seal)
        and (new.locker is null or new.status <> 'accepted' or old.status = 'accepted')
        """,
    ),
    // DROPPED below, for the index entry_by_spelling.
    db.step(
      "index_entry_by_seal",
      """
        create index concurrently if not exists entry_by_seal
          on entry (upper(translate(new_seal, ' .-', '') collate "C")) where new_seal is not null
        """,
    ),
    // DROPPED below, for new_seal_is_unused_in_any_spelling.
    db_rules.on_insert(
      "new_seal_is_unused",
      "entry",
      """
        new.new_seal is null or 0 = (
          select count(*) from entry other
          where upper(translate(other.new_seal, ' .-', '') collate "C")
              = upper(translate(new.new_seal, ' .-', '') collate "C")
            and other.status = 'accepted' and other.id <> new.id)
        """,
    ),

    // DROPPED below, for unsealing_within_each_days_credit.
    db_rules.on_insert(
      "unsealing_within_credit",
      "entry_amount",
      """
        new.quantity = 0 or not exists (
          select 1 from entry join stock on stock.visit_id = entry.visit_id
          where entry.id = new.entry_id and entry.kind = 'unsealing' and entry.status = 'accepted'
            and stock.category_id = new.category_id and stock.released > (
              select coalesce(sum(
                people.heads
                * greatest(
                  least(people.last_day, terms.ends_on, horizon.last_day)
                    - greatest(people.first_day, terms.starts_on) + 1,
                  0)
                * case people.capacity
                  when 'crew' then terms.crew when 'guest' then terms.guest else terms.child end), 0)
              from
                (select max(greatest(
                    coalesce(entry.unsealed_on, (entry.recorded_at at time zone 'UTC')::date + 1),
                    case when not exists (
                        select 1 from entry other
                        where other.visit_id = entry.visit_id and other.status = 'accepted'
                          and other.breach)
                      then visit.departs_on end)) as last_day
                  from visit where visit.id = entry.visit_id) horizon,
                (select capacity, first_day, last_day, count(*) as heads from stay
                  where stay.visit_id = entry.visit_id group by capacity, first_day, last_day) people,
                (select starts_on, lead(starts_on) over (order by starts_on) - 1 as ends_on,
                    crew, guest, child
                  from rate where rate.category_id = new.category_id) terms))
        """,
    ),
    db_rules.drop("release_within_allowance"),

    // These two constraints had the names that Postgres gave them. A sealing saves its day in
    // unsealed_on, so clearance_follows_unsealings covers it.
    db.step(
      "add_sealings",
      """
        alter table entry drop constraint entry_kind_check, drop constraint entry_check2,
          add constraint entry_kind_check
            check (kind in ('declaration', 'delivery', 'sealing', 'unsealing', 'loss', 'transfer')),
          add constraint entry_check2
            check ((kind in ('sealing', 'unsealing')) = (locker is not null)),
          add constraint sealing_has_seal_and_day
            check (kind <> 'sealing' or (new_seal is not null and unsealed_on is not null))
        """,
    ),
    db.step(
      "limit_putting_back",
      "alter table stock add constraint put_back_was_released check (released >= 0)",
    ),
    db_rules.always(
      "stock_follows_journal",
      "stock",
      """
        (declared, delivered, transferred_out, released, lost) = (
          select
            coalesce(sum(amount.quantity) filter (where entry.kind = 'declaration'), 0),
            coalesce(sum(amount.quantity) filter (where entry.kind = 'delivery'), 0),
            coalesce(sum(amount.quantity) filter (where entry.kind = 'transfer'), 0),
            coalesce(sum(amount.quantity) filter (where entry.kind = 'unsealing'), 0)
              - coalesce(sum(amount.quantity) filter (where entry.kind = 'sealing'), 0),
            coalesce(sum(amount.quantity) filter (where entry.kind = 'loss'), 0)
          from entry join entry_amount amount on amount.entry_id = entry.id
          where entry.visit_id = stock.visit_id and amount.category_id = stock.category_id
            and entry.status = 'accepted')
        """,
    ),
    db_rules.drop("stock_matches_journal"),

    // These spell names and numbers as seals.spelling does. Saved entries aren't checked, so some
    // may now share a locker or a number, or be blank, and the index can't be unique. Under "C",
    // [:space:] and upper only know ASCII.
    db.step(
      "index_entry_by_spelling",
      """
        create index concurrently if not exists entry_by_spelling
          on entry (upper(regexp_replace(new_seal collate "C",
            '[[:space:].\u{85}\u{a0}\u{ad}\u{1680}\u{2000}-\u{2015}\u{2028}\u{2029}\u{202f}\u{205f}\u{2060}\u{2212}\u{3000}\u{feff}-]',
            '', 'g')))
          where new_seal is not null
        """,
    ),
    db_rules.on_insert(
      "new_seal_is_unused_in_any_spelling",
      "entry",
      """
        new.new_seal is null or 0 = (
          select count(*) from entry other
          where upper(regexp_replace(other.new_seal collate "C",
                '[[:space:].\u{85}\u{a0}\u{ad}\u{1680}\u{2000}-\u{2015}\u{2028}\u{2029}\u{202f}\u{205f}\u{2060}\u{2212}\u{3000}\u{feff}-]',
                '', 'g'))
              = upper(regexp_replace(new.new_seal collate "C",
                '[[:space:].\u{85}\u{a0}\u{ad}\u{1680}\u{2000}-\u{2015}\u{2028}\u{2029}\u{202f}\u{205f}\u{2060}\u{2212}\u{3000}\u{feff}-]',
                '', 'g'))
            and other.status = 'accepted' and other.id <> new.id)
        """,
    ),
    db_rules.on_insert(
      "seal_is_as_left_or_a_breach",
      "entry",
      """
        new.locker is null or new.breach or (
          select upper(regexp_replace(new.found_seal collate "C", marks.ignored, '', 'g'))
            is not distinct from (
              select nullif(upper(regexp_replace(earlier.new_seal collate "C", marks.ignored, '', 'g')), '')
              from entry earlier
              where earlier.visit_id = new.visit_id and earlier.id <> new.id
                and earlier.status = 'accepted'
                and upper(regexp_replace(earlier.locker collate "C", marks.ignored, '', 'g'))
                  = upper(regexp_replace(new.locker collate "C", marks.ignored, '', 'g'))
              order by earlier.id desc limit 1)
          from (select
            '[[:space:].\u{85}\u{a0}\u{ad}\u{1680}\u{2000}-\u{2015}\u{2028}\u{2029}\u{202f}\u{205f}\u{2060}\u{2212}\u{3000}\u{feff}-]'
            as ignored) marks)
        """,
    ),
    db_rules.drop("new_seal_is_unused"),
    db_rules.drop("wrong_seal_is_a_breach"),
    db.step("drop_entry_by_seal", "drop index concurrently if exists entry_by_seal"),

    // A visit from before arrival_follows_departures may overlap another, and can still be changed
    // in other ways.
    db_rules.on_update(
      "moved_arrival_follows_departures",
      "visit",
      """
        new.arrived_on = old.arrived_on or not exists (
          select 1 from visit earlier
          where earlier.country = new.country and earlier.number = new.number
            and earlier.id <> new.id and earlier.is_cleared and earlier.departs_on > new.arrived_on)
        """,
    ),
    db_rules.on_update("arrival_is_never_later", "visit", "new.arrived_on <= old.arrived_on"),

    // These two work out what's earned again from the saved rows, and share no code with the
    // server. Pairing each stay with each rate would be too slow. So they list, in order of date,
    // each change in who's aboard and in what one person earns. Running totals then give both for
    // each span of days between one change and the next.
    db_rules.on_insert(
      "assessment_has_each_days_earnings",
      "assessment",
      """
        new.earned = (
          select coalesce(sum(span.days * (
            span.crew * span.per_crew + span.guests * span.per_guest + span.children * span.per_child)), 0)
          from (
            select lead(change.day, 1, visit.departs_on + 1) over (order by change.day) - change.day as days,
              sum(change.crew) over (order by change.day) as crew,
              sum(change.per_crew) over (order by change.day) as per_crew,
              sum(change.guests) over (order by change.day) as guests,
              sum(change.per_guest) over (order by change.day) as per_guest,
              sum(change.children) over (order by change.day) as children,
              sum(change.per_child) over (order by change.day) as per_child
            from
              visit,
              (select edge.day, (people.capacity = 'crew')::int * edge.heads as crew,
                  (people.capacity = 'guest')::int * edge.heads as guests,
                  (people.capacity = 'child')::int * edge.heads as children,
                  0 as per_crew, 0 as per_guest, 0 as per_child
                from
                  (select capacity, first_day, last_day, count(*)::int as heads from stay
                    where stay.visit_id = new.visit_id group by capacity, first_day, last_day) people,
                  lateral (values (people.first_day, people.heads), (people.last_day + 1, -people.heads))
                    edge (day, heads)
                union all
                select starts_on, 0, 0, 0, (crew - lag(crew, 1, 0) over (order by starts_on))::int,
                  (guest - lag(guest, 1, 0) over (order by starts_on))::int,
                  (child - lag(child, 1, 0) over (order by starts_on))::int
                from rate where rate.category_id = new.category_id) change
            where visit.id = new.visit_id and change.day <= visit.departs_on) span)
        """,
    ),
    // This is on an unsealing's amounts and not on the books, since an allowance may shrink later,
    // and voiding an entry needs none. With a breach, the yacht may only draw what it has earned by
    // the unsealing's day. An earlier build saves no day, so it gets the latest that it could be.
    db_rules.on_insert(
      "unsealing_within_each_days_credit",
      "entry_amount",
      """
        new.quantity = 0 or not exists (
          select 1 from entry join stock on stock.visit_id = entry.visit_id
          where entry.id = new.entry_id and entry.kind = 'unsealing' and entry.status = 'accepted'
            and stock.category_id = new.category_id and stock.released > (
              select coalesce(sum(span.days * (
                span.crew * span.per_crew + span.guests * span.per_guest + span.children * span.per_child)), 0)
              from (
                select lead(change.day, 1, horizon.last_day + 1) over (order by change.day) - change.day as days,
                  sum(change.crew) over (order by change.day) as crew,
                  sum(change.per_crew) over (order by change.day) as per_crew,
                  sum(change.guests) over (order by change.day) as guests,
                  sum(change.per_guest) over (order by change.day) as per_guest,
                  sum(change.children) over (order by change.day) as children,
                  sum(change.per_child) over (order by change.day) as per_child
                from
                  (select max(greatest(
                      coalesce(entry.unsealed_on, (entry.recorded_at at time zone 'UTC')::date + 1),
                      case when not exists (
                          select 1 from entry other
                          where other.visit_id = entry.visit_id and other.status = 'accepted'
                            and other.breach)
                        then visit.departs_on end)) as last_day
                    from visit where visit.id = entry.visit_id) horizon,
                  (select edge.day, (people.capacity = 'crew')::int * edge.heads as crew,
                      (people.capacity = 'guest')::int * edge.heads as guests,
                      (people.capacity = 'child')::int * edge.heads as children,
                      0 as per_crew, 0 as per_guest, 0 as per_child
                    from
                      (select capacity, first_day, last_day, count(*)::int as heads from stay
                        where stay.visit_id = entry.visit_id group by capacity, first_day, last_day) people,
                      lateral (values (people.first_day, people.heads), (people.last_day + 1, -people.heads))
                        edge (day, heads)
                    union all
                    select starts_on, 0, 0, 0, (crew - lag(crew, 1, 0) over (order by starts_on))::int,
                      (guest - lag(guest, 1, 0) over (order by starts_on))::int,
                      (child - lag(child, 1, 0) over (order by starts_on))::int
                    from rate where rate.category_id = new.category_id) change
                where change.day <= horizon.last_day) span))
        """,
    ),
    db_rules.drop("assessment_has_what_was_earned"),
    db_rules.drop("unsealing_within_credit"),
  ]
}
