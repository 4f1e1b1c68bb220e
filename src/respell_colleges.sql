-- A migration, so never edit it. It takes the dot off İ and the accents off Greek letters in the
-- stored names of colleges, as courses.stet does in new ones.
create function respelled(name text) returns text language plpgsql strict as $$
declare
  plain text;
begin
  if octet_length(name) = length(name) then return name; end if;
  plain := regexp_replace(normalize(name, nfd),
    '([\u0370-\u0373\u0376\u0377\u037A-\u037D\u037F\u0391-\u03A1\u03A3-\u03E1\u03F0-\u03F5'
    '\u03F7-\u03FF\u1D26-\u1D2A\u1D5D-\u1D61\u1D66-\u1D6A\u1DBF\uAB65])[\u0300-\u036F]+', '\1', 'g');
  return normalize(regexp_replace(plain, '(?<=I[\u0300-\u036F]*)\u0307', '', 'g'), nfc);
end $$;

-- Rows can turn out to say the same thing, and all of them are kept. Each later one is a twin of the
-- first, and only the first holds their place in the table's unique index.
alter table course add column twin_of bigint, drop constraint course_applicant_id_college_code_key;
alter table equivalent add column twin_of bigint;
drop index equivalent_once;
alter table refusal add column twin_of bigint, drop constraint refusal_catalog_college_code_key;

update course set college = respelled(college) where college <> respelled(college);
update refusal set college = respelled(college) where college <> respelled(college);
update equivalent set
  first_college = respelled(first_college),
  second_college = respelled(second_college),
  to_college = respelled(to_college)
where first_college <> respelled(first_college)
  or second_college <> respelled(second_college)
  or to_college <> respelled(to_college);
drop function respelled;

update course set twin_of = alike.first_id
from (select id, min(id) over (partition by applicant_id, college, code) first_id from course) alike
where course.id = alike.id and alike.id <> alike.first_id;

update refusal set twin_of = alike.first_id
from (select id, min(id) over (partition by catalog, college, code) first_id from refusal) alike
where refusal.id = alike.id and alike.id <> alike.first_id;

update equivalent set twin_of = alike.first_id
from (
  select id, min(id) over (partition by
    least(array[first_college, first_code], array[second_college, second_code]),
    greatest(array[first_college, first_code], array[second_college, second_code]),
    to_college, to_code, to_catalog) first_id
  from equivalent) alike
where equivalent.id = alike.id and alike.id <> alike.first_id;

create unique index course_once on course (applicant_id, college, code) where twin_of is null;
create unique index refusal_once on refusal (catalog, college, code) where twin_of is null;
create index refusal_by_catalog on refusal (catalog);
create unique index equivalent_once on equivalent (
  least(array[first_college, first_code], array[second_college, second_code]),
  greatest(array[first_college, first_code], array[second_college, second_code]),
  (array[to_college, to_code, to_catalog]))
where twin_of is null;

-- When the first is removed, the next takes its place, so the same row still can't be added again.
create function promote_twin() returns trigger language plpgsql as $$
begin
  execute format(
    'update %1$I set twin_of = nullif((select min(id) from %1$I where twin_of = $1), id) where twin_of = $1',
    tg_table_name) using old.id;
  return null;
end $$;

create index course_by_twin on course (twin_of) where twin_of is not null;
create index refusal_by_twin on refusal (twin_of) where twin_of is not null;
create index equivalent_by_twin on equivalent (twin_of) where twin_of is not null;
create trigger promote_twin after delete on course for each row execute function promote_twin();
create trigger promote_twin after delete on refusal for each row execute function promote_twin();
create trigger promote_twin after delete on equivalent for each row execute function promote_twin()
