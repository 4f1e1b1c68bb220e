// The tables. `stet test` checks every statement in the program against them.
import json { Json }
import sql { Row }
import server/db
import server/db_rules
import server/idempotency_sql

// The reply to a request that adds a row.
pub data Added is Json, Row { id: Int }

pub type Migrations {}

// At startup the server runs any of these that it hasn't run before. To change a table, add a step
// at the end, and never edit one that has run. For a rule that spans rows, such as a total, add a
// step from server/db_rules (`stet doc SQL-RULES.checked`).
pub Migrations is db.Schema {
  steps = [
    // Another app has another id, so neither starts on the other's database. Only change it if you
    // copy this project to begin a new app.
    db.app_id("c6fbade80bc2441d"),
    idempotency_sql.create_table,
    db.step(
      "create_account",
      """
        create table account (
          id bigserial primary key,
          name text not null,
          role text not null check (role in ('applicant', 'faculty', 'admissions', 'admin')),
          token_hash bytea unique);
        insert into account (name, role) values ('admin', 'admin')
        """,
    ),
    db.step(
      "create_catalog_course",
      """
        create table catalog_course (
          code text primary key,
          title text not null,
          credits numeric(5, 2) not null check (credits between 0.01 and 100))
        """,
    ),
    db.step(
      "create_equivalent",
      """
        create table equivalent (
          id bigserial primary key,
          first_college text not null,
          first_code text not null,
          second_college text,
          second_code text,
          to_college text,
          to_code text,
          to_catalog text references catalog_course,
          check ((second_college is null) = (second_code is null)),
          check ((to_college is null) = (to_code is null)),
          check ((to_college is null) <> (to_catalog is null)));
        -- A pair is the same in either order. Inside an array, nulls count as equal.
        create unique index equivalent_once on equivalent (
          least(array[first_college, first_code], array[second_college, second_code]),
          greatest(array[first_college, first_code], array[second_college, second_code]),
          (array[to_college, to_code, to_catalog]));
        create index equivalent_by_first on equivalent (first_college, first_code);
        create index equivalent_by_second on equivalent (second_college, second_code);
        create index equivalent_by_catalog on equivalent (to_catalog)
        """,
    ),
    db.step(
      "create_refusal",
      """
        create table refusal (
          id bigserial primary key,
          college text not null,
          code text not null,
          -- This mustn't cascade, or admissions could lift a refusal by removing its course.
          catalog text not null references catalog_course,
          reason text not null,
          faculty_id bigint not null references account,
          unique (catalog, college, code))
        """,
    ),
    db.step(
      "create_course",
      """
        create table course (
          id bigserial primary key,
          applicant_id bigint not null references account,
          college text not null,
          code text not null,
          title text not null,
          credits numeric(5, 2) not null check (credits between 0.01 and 100),
          unique (applicant_id, college, code),
          unique (applicant_id, id))
        """,
    ),
    db.step(
      "create_transfer",
      """
        create table transfer (
          id bigserial primary key,
          applicant_id bigint not null,
          from_course_id bigint not null,
          to_course_id bigint not null,
          foreign key (applicant_id, from_course_id) references course (applicant_id, id),
          foreign key (applicant_id, to_course_id) references course (applicant_id, id) on delete cascade,
          unique (applicant_id, from_course_id, to_course_id))
        """,
    ),
    db.step(
      "create_approval",
      """
        create table approval (
          id bigserial primary key,
          applicant_id bigint not null references account,
          catalog text not null references catalog_course,
          -- A course is never edited and its id is never reused, so these can't come to mean others.
          class_ids bigint[] not null,
          faculty_id bigint not null references account);
        create index approval_by_applicant on approval (applicant_id, id)
        """,
    ),
    db.step(
      "index_transfer_by_target",
      "create index concurrently if not exists transfer_by_target on transfer (applicant_id, to_course_id)",
    ),
    // A course that came from itself would have no original. `always` would follow the chain from
    // each of the applicant's transfers at every write, so this only follows the new one's.
    db_rules.on_insert("transfer_closes_no_loop", "transfer", closes_no_loop),
    db_rules.on_update("transfer_moves_into_no_loop", "transfer", closes_no_loop),
    db.step("respell_names", respell_names),
    // The first admin signs in with ADMIN_TOKEN, and a stored token would outlast a change to that.
    db.step(
      "first_admin_has_no_stored_token",
      """
        update account set token_hash = null where id = 1;
        alter table account
          add constraint first_admin_has_no_stored_token check (id <> 1 or token_hash is null)
        """,
    ),
    // An equivalent is never edited and its id is never reused, so these can't come to mean others.
    // An earlier approval has no trail on record, and gets an empty list.
    db.step(
      "approval_names_its_steps",
      "alter table approval add column step_ids bigint[] not null default array[]::bigint[]",
    ),
    db.step(
      "index_equivalent_by_target",
      "create index concurrently if not exists equivalent_by_target on equivalent (to_college, to_code)",
    ),
    // These can be edited, so an approval is judged by them at each estimate.
    db.step(
      "course_has_details",
      """
        alter table course
          add column grade text check (grade ~ '^([A-D][+-]?|[FWP])$'),
          add column year integer check (year between 1900 and 2100),
          add column system text check (system in ('semester', 'quarter')),
          add check (system <> 'quarter' or credits >= 0.02)
        """,
    ),
    db.step(
      "catalog_course_has_a_minimum",
      "alter table catalog_course add column min_grade text check (min_grade ~ '^[A-D][+-]?$')",
    ),
    db.step(
      "equivalent_has_years",
      """
        alter table equivalent
          add column from_year integer check (from_year between 1900 and 2100),
          add column to_year integer check (to_year between 1900 and 2100),
          add check (from_year <= to_year)
        """,
    ),
    // Courses, equivalents or refusals whose names now match are twins, and all of them are kept.
    // Each but the first has the first's id in `twin_of`, which leaves it out of the unique index.
    // An older build would store names in the old spelling, which no refusal would match.
    db.step("respell_colleges", respell_colleges).block_rollback(),
  ]
}

const respell_names: Sql = embed "respell_names.sql"
const respell_colleges: Sql = embed "respell_colleges.sql"

// Two steps that have run use this, so never edit it. It has a subquery because a join would scan
// all of the applicant's transfers at each link of the chain.
const closes_no_loop: Literal = """
  new.to_course_id not in (
    with recursive source (id) as (
      select new.from_course_id
      union
      select unnest(array(
        select earlier.from_course_id from transfer earlier
        where earlier.applicant_id = new.applicant_id and earlier.to_course_id = source.id))
      from source)
    select source.id from source)
  """
