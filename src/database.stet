// The tables.
import server/db
import server/db_rules
import server/idempotency_sql

pub type Migrations {}

// At startup the server runs any of these that it hasn't run before. To change a table, add a step
// at the end, and never edit one that has run.
pub Migrations is db.Schema {
  steps = [
    // Another app has another id, so neither starts on the other's database. Only change it if you
    // copy this project to begin a new app.
    db.app_id("4b3b42afd451035d"),
    idempotency_sql.create_table,
    db.step(
      "create_account",
      """
        create table account (
          id bigserial primary key,
          name text not null,
          role text not null,
          token_hash bytea unique);
        insert into account (name, role) values ('admin', 'admin')
        """,
    ),
    db.step(
      "create_study",
      """
        create table study (
          id bigserial primary key,
          name text not null,
          lead_id bigint not null references account,
          depth bigint not null,
          min_count bigint not null,
          length_tolerance bigint not null,
          frequency_tolerance_percent bigint not null,
          revision bigint not null default 0)
        """,
    ),
    // Words sort by their bytes, so that a seed gives the same list in any database's locale.
    db.step(
      "create_word",
      """
        create table word (
          study_id bigint not null references study,
          word text collate "C" not null,
          frequency numeric(17, 4) not null,
          primary key (study_id, word))
        """,
    ),
    db.step(
      "create_upload",
      """
        create table upload (
          id bigserial primary key,
          study_id bigint not null references study,
          digest bytea not null,
          uploaded_by bigint not null references account,
          uploaded_at timestamptz not null default now(),
          row_count bigint not null,
          byte_count bigint not null,
          constraint uploaded_once unique (study_id, digest));
        create table association (
          upload_id bigint not null references upload on delete cascade,
          cue text collate "C" not null,
          response text collate "C" not null,
          count bigint not null);
        create index association_by_upload on association (upload_id)
        """,
    ),
    db.step(
      "create_list",
      """
        create table list (
          id bigserial primary key,
          study_id bigint not null references study,
          revision bigint not null,
          contents jsonb not null);
        create index list_by_study on list (study_id, id)
        """,
    ),
    db.step(
      "freeze_list",
      """
        alter table list
          add column frozen_at timestamptz,
          add column paths jsonb,
          add constraint frozen_with_paths check ((frozen_at is null) = (paths is null))
        """,
    ),
    db_rules.on_update("frozen_list_is_final", "list", "old.frozen_at is null"),
    db_rules.on_delete("frozen_list_is_kept", "list", "old.frozen_at is null"),
    db.step(
      "first_admin_has_no_stored_token",
      """
        update account set token_hash = null where id = 1;
        alter table account add constraint token_is_a_setting check (id <> 1 or token_hash is null)
        """,
    ),
    // The marks are U+201B, U+02BC and U+2010. If a word list has a word's plain spelling too, that
    // one's frequency is kept.
    db.step(
      "spell_marks_plainly",
      """
        create function respelled(text) returns text language sql immutable
          return replace(replace(replace($1, '‛', chr(39)), 'ʼ', chr(39)), '‐', '-');
        update study set revision = revision + 1 where id in (
          select study_id from word where word <> respelled(word)
          union
          select study_id from upload join association on upload_id = upload.id
          where cue <> respelled(cue) or response <> respelled(response));
        update association set cue = respelled(cue), response = respelled(response)
          where cue <> respelled(cue) or response <> respelled(response);
        insert into word
          select study_id, respelled(word), frequency from word
          where word <> respelled(word) order by word
          on conflict do nothing;
        delete from word where word <> respelled(word);
        drop function respelled
        """,
    ),
    // An older build can't add an upload after this, so the next step misses none.
    db.step(
      "know_uploads_by_rows",
      """
        alter table upload drop column digest, add column rows_digest bytea;
        create index upload_by_rows on upload (study_id, rows_digest)
        """,
    ),
    // This gives what `rows_digest` in src/uploads.stet does.
    db.step(
      "fill_rows_digest",
      """
        update upload set rows_digest = (
          select sha256(string_agg(row_digest, '' order by row_digest))
          from association,
            sha256(convert_to(concat_ws(chr(9), cue, response, count), 'UTF8')) as row_digest
          where upload_id = upload.id)
        """,
    ),
    db.step("require_rows_digest", "alter table upload alter column rows_digest set not null"),
    // This isn't a unique constraint, because duplicates that were stored before it may stay.
    db_rules.on_insert(
      "uploaded_once",
      "upload",
      """
        not exists (select from upload other
          where other.study_id = new.study_id and other.rows_digest = new.rows_digest
            and other.id <> new.id)
        """,
    ),
    // A set's lists are all in one row, so they can only be frozen together.
    db.step(
      "create_list_set",
      """
        create table list_set (
          id bigserial primary key,
          study_id bigint not null references study,
          revision bigint not null,
          design jsonb not null,
          frozen_at timestamptz,
          paths jsonb,
          constraint frozen_set_has_paths check ((frozen_at is null) = (paths is null)));
        create index list_set_by_study on list_set (study_id, id)
        """,
    ),
    db_rules.on_update("frozen_set_is_final", "list_set", "old.frozen_at is null"),
    db_rules.on_delete("frozen_set_is_kept", "list_set", "old.frozen_at is null"),
  ]
}
