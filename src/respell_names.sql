-- A migration, so never edit it. It takes invisible characters, typeset hyphens and apostrophes and
-- second capitals out of the stored names, as courses.stet does out of new ones.
create function respelled(name text, hyphen text) returns text language plpgsql strict as $$
declare
  plain text := name;
begin
  if octet_length(name) = length(name) then return name; end if;
  plain := regexp_replace(plain,
    '[\u00AD\u034F\u061C\u115F\u1160\u17B4\u17B5\u180B-\u180F\u200B-\u200F\u202A-\u202E'
    '\u2060-\u206F\u3164\uFE00-\uFE0F\uFEFF\uFFA0\uFFF0-\uFFF8\U0001BCA0-\U0001BCA3'
    '\U0001D173-\U0001D17A\U000E0000-\U000E0FFF]', '', 'g');
  plain := regexp_replace(plain,
    '[\u058A\u05BE\u1400\u1806\u2010-\u2015\u2212\u2E17\u2E1A\u2E3A\u2E3B\u2E40\u2E5D\u301C\u3030'
    '\u30A0\uFE31\uFE32\uFE58\uFE63\uFF0D\U00010D6E\U00010EAD]', hyphen, 'g');
  plain := regexp_replace(plain, '[\u2018\u2019\u02BB\u02BC]', '''', 'g');
  plain := replace(replace(plain, U&'\1E9E', 'SS'), U&'\03F4', U&'\0398');
  plain := normalize(btrim(regexp_replace(plain, ' +', ' ', 'g')), nfc);
  return coalesce(nullif(plain, ''), name);
end $$;

-- Two rows can turn out to say the same thing. One is then dropped, unless it's an applicant's
-- course. That keeps its old name, which no equivalent has any more.
do $$
declare
  row_id bigint;
begin
  insert into catalog_course (code, title, credits)
  select respelled(code, ''), title, credits from catalog_course order by code
  on conflict do nothing;

  for row_id in select id from equivalent where equivalent::text ~ '[^ -~]' order by id loop
    begin
      update equivalent set
        first_college = respelled(first_college, '-'), first_code = respelled(first_code, ''),
        second_college = respelled(second_college, '-'), second_code = respelled(second_code, ''),
        to_college = respelled(to_college, '-'), to_code = respelled(to_code, ''),
        to_catalog = respelled(to_catalog, '')
      where id = row_id;
    exception when unique_violation then
      delete from equivalent where id = row_id;
    end;
  end loop;

  for row_id in select id from refusal where college || code || catalog ~ '[^ -~]' order by id loop
    begin
      update refusal set
        college = respelled(college, '-'), code = respelled(code, ''),
        catalog = respelled(catalog, '')
      where id = row_id;
    exception when unique_violation then
      delete from refusal where id = row_id;
    end;
  end loop;

  for row_id in select id from course where college || code ~ '[^ -~]' order by id loop
    begin
      update course set college = respelled(college, '-'), code = respelled(code, '')
      where id = row_id;
    exception when unique_violation then
      null;
    end;
  end loop;

  update approval set catalog = respelled(catalog, '') where catalog <> respelled(catalog, '');
  delete from catalog_course where code <> respelled(code, '');
end $$;

drop function respelled
