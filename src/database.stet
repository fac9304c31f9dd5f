// The tables, and the rules that the database checks from its own rows before it commits a change.
import sql
import server/db
import server/db_rules
import server/idempotency_sql

pub type Migrations {}

// At startup the server runs any of these that it hasn't run before. To change a table, add a step
// at the end, and never edit one that has run.
pub Migrations is db.Schema {
  steps = [
    // Another app has another id, so neither starts on the other's database. Only change it if you
    // copy this project to begin a new app.
    db.app_id("69419050ba80c3ed"),
    idempotency_sql.create_table,
    db.step(
      "create_account",
      """
        create table account (
          id bigserial primary key,
          name text not null,
          role text not null,
          token_hash bytea unique);
        insert into account (name, role) values ('admin', 'staff')
        """,
    ),
    db.step("create_voyage", "create table voyage (id bigserial primary key, name text not null)"),
    db.step(
      "create_piece",
      """
        create table piece (
          id bigserial primary key,
          tag text not null,
          kind text not null,
          length_m numeric(8, 2) not null,
          weight_kg numeric(9, 2) not null,
          rated_strength_kn numeric(9, 2) not null,
          place text not null default 'aboard');
        create unique index tag_once_aboard on piece (tag) where place = 'aboard';
        create index piece_by_place on piece (place, id);
        create table measurement (
          id bigserial primary key,
          piece_id bigint not null references piece,
          wear_percent numeric(4, 1) not null,
          measured_at timestamptz not null);
        create index measurement_by_piece on measurement (piece_id, measured_at, id)
        """,
    ),
    db.step(
      "create_site",
      """
        create table site (
          id bigserial primary key,
          name text not null,
          low_tide_depth_m numeric(8, 2) not null,
          high_tide_depth_m numeric(8, 2) not null,
          swing_radius_m numeric(8, 2) not null,
          design_load_kn numeric(9, 2) not null,
          buoy_allowed_load_kg numeric(9, 2) not null,
          min_anchor_weight_kg numeric(9, 2) not null,
          safety_factor numeric(5, 2) not null,
          reach_margin_m numeric(8, 2) not null)
        """,
    ),
    db.step(
      "create_mooring",
      """
        create table mooring (
          id bigserial primary key,
          voyage_id bigint not null references voyage,
          site_id bigint not null references site,
          unique (voyage_id, id));
        create table reservation (
          mooring_id bigint not null,
          position bigint not null,
          voyage_id bigint not null,
          piece_id bigint not null references piece,
          primary key (mooring_id, position),
          foreign key (voyage_id, mooring_id) references mooring (voyage_id, id) on delete cascade,
          constraint reserved_once_per_voyage unique (voyage_id, piece_id))
        """,
    ),
    db.step("add_deployed_at", "alter table mooring add column deployed_at timestamptz"),

    // The first admin signs in by ADMIN_TOKEN alone, so no token may be stored for that account.
    db.step(
      "first_admin_has_no_token",
      """
        update account set role = 'admin', token_hash = null where id = 1;
        alter table account add constraint first_admin_has_no_token
          check (id <> 1 or token_hash is null)
        """,
    ).ignorable(),

    // The proofs can't see which rows a statement reads or writes, so the database judges a mooring
    // again from its own rows. Older builds keep these rules too.
    db_rules.on_insert("reserved_mooring_is_safe", "mooring", new_mooring_is_safe).ignorable(),
    db_rules.on_update("deployed_mooring_is_safe", "mooring", new_mooring_is_safe).ignorable(),

    // This can't be unique, since an older build may have left twins aboard.
    db.step(
      "index_piece_by_tag_key",
      "create index concurrently if not exists piece_by_tag_key on piece ({tag_key}, place, id)",
    ),

    // An older build can't read a piece whose place is `cut`.
    db.step("add_cut_from", "alter table piece add column cut_from bigint references piece"),
    db.step(
      "index_piece_by_original",
      """
        create index concurrently if not exists piece_by_original on piece (cut_from)
        where cut_from is not null
        """,
    ),
    db.step(
      "index_reservation_by_piece",
      """
        create index concurrently if not exists reservation_by_piece
        on reservation (piece_id, mooring_id)
        """,
    ),
    db_rules.on_update("cut_is_sound", "piece", cut_is_sound).ignorable(),
    db_rules.on_update("restored_is_last_with_tag", "piece", restored_is_last_with_tag).ignorable(),
  ]
}

// The column `tag` without its blanks, and with a to z in capitals. Two tags are the same if their
// keys are. `upper` won't do, because the letters that it changes depend on the database's locale.
// Don't edit this, since it's a part of a step that has run.
pub const tag_key: Sql = """
  translate(
    replace(tag, '\u{a0}', ''),
    'abcdefghijklmnopqrstuvwxyz' || ' ' || chr(9) || chr(13) || chr(10),
    'ABCDEFGHIJKLMNOPQRSTUVWXYZ')
  """

// Rules 1 to 3 of NOTES.md. Don't edit this, since it's a part of steps that have run.
const new_mooring_is_safe: Literal = """
  (select totals.weakest_kn >= site.design_load_kn * site.safety_factor
      and totals.line_kg <= site.buoy_allowed_load_kg
      and totals.line_m >= site.high_tide_depth_m + site.reach_margin_m
      and totals.line_m * totals.line_m
        <= site.swing_radius_m * site.swing_radius_m + site.low_tide_depth_m * site.low_tide_depth_m
    from site, (
      select
        min(piece.rated_strength_kn * coalesce((
          select (1 - wear_percent * 0.01) * (1 - wear_percent * 0.01)
          from measurement where measurement.piece_id = piece.id
          order by measurement.measured_at desc, measurement.id desc limit 1), 0)) as weakest_kn,
        sum(piece.weight_kg) filter (where piece.kind <> 'anchor') as line_kg,
        sum(piece.length_m) filter (where piece.kind <> 'anchor') as line_m
      from reservation join piece on piece.id = reservation.piece_id
      where reservation.mooring_id = new.id) totals
    where site.id = new.site_id)
  """

// Rules 11 and 12 of NOTES.md. Don't edit this, since it's a part of a step that has run.
const cut_is_sound: Literal = """
  old.place <> 'cut' and (new.place <> 'cut' or (
    not exists (select 1 from reservation where reservation.piece_id = new.id)
    and (
      select count(*) = 2
        and sum(part.length_m) = old.length_m
        and sum(part.weight_kg) = old.weight_kg
        and bool_and(part.kind = old.kind and part.rated_strength_kn = old.rated_strength_kn)
        and bool_and(
          array(
            select (wear_percent, measured_at) from measurement
            where measurement.piece_id = part.id order by measured_at, measurement.id)
          = array(
            select (wear_percent, measured_at) from measurement
            where measurement.piece_id = new.id order by measured_at, measurement.id))
      from piece part where part.cut_from = new.id)))
  """

// Rule 16 of NOTES.md. A Literal can't take in `tag_key`, so this spells that out, and its index
// still serves. Don't edit this, since it's a part of a step that has run.
const restored_is_last_with_tag: Literal = """
  old.place = 'aboard' or new.place <> 'aboard' or not exists (
    select 1 from piece later
    where later.id > new.id
      and translate(
        replace(later.tag, '\u{a0}', ''),
        'abcdefghijklmnopqrstuvwxyz' || ' ' || chr(9) || chr(13) || chr(10),
        'ABCDEFGHIJKLMNOPQRSTUVWXYZ')
      = translate(
        replace(new.tag, '\u{a0}', ''),
        'abcdefghijklmnopqrstuvwxyz' || ' ' || chr(9) || chr(13) || chr(10),
        'ABCDEFGHIJKLMNOPQRSTUVWXYZ'))
  """
