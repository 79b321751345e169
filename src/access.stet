// Who is calling, and which rows they may reach. A statement takes each table from one of these
// functions.

import json { Json }
import keys
import sql { Row }
import server/auth
import server/http { SignedIn, Staff }
import server/row_ids { Id }
import server/tables
import server/verbs

// ## Callers

// In order of rank, since the library knows a role by its number.
pub type Role = assistant | researcher | admin
pub Role is Json
pub Role is Row

// A researcher or an admin.
pub type Researcher = verbs.HasRole<Text, 1>
expect Int(Role.researcher) == 1

// The first migration adds this account.
pub const admin_id = 1

data TokenOwner is Row { id: Int, role: Role }

// The admin's token is a setting. Every other is stored, as its hash.
pub fn sign_in(request: http.SignInRequest, admin_token: keys.Key) -> auth.SignIn<Text> {
  proof = auth.verify_key("ADMIN_TOKEN", request.bearer(), admin_token) catch e {
    return auth.key_unavailable(e)
  }

  if proof is not none {
    return auth.by_proof_lookup(proof, _ => :found("{admin_id}", Int(Role.admin)))
  }

  auth.by_hash(request.bearer(), hash => {
    owner = Accounts.whole().find_by_token<TokenOwner>("token_hash", hash) else return :unknown
    :found("{owner.id}", Int(owner.role))
  })
}

pub fn account_id(caller: SignedIn<Text>) -> Int {
  caller.id.to_int() else panic("sign_in names each caller by the number of their account")
}

// ## Tables
// The institute shares its studies, so anyone who is signed in may read all of them. A function
// that lets a study's words or counts be changed needs a claim in src/main.stet.

pub type Accounts {}

Accounts is tables.OfMember {
  name = "account"
  member_column = "id"
}

pub fn accounts_for_staff(staff: Staff<Text>) -> sql.Writable<Accounts, sql.Everyone> {
  Accounts.whole().for_staff(staff)
}

pub type Studies {}

Studies is tables.Shared {
  name = "study"
  fixed = ["lead_id", "depth", "min_count", "length_tolerance", "frequency_tolerance_percent"]
}

pub Studies is row_ids.Table {
  Key = Int
  fn column() -> row_ids.Column { Studies.whole().ids_in("id") }
}

pub fn studies(_: SignedIn<Text>) -> sql.Writable<Studies, sql.Everyone> { Studies.rows() }

pub type Words {}

Words is tables.OfParent {
  Parent = Studies
  name = "word"
  parent_column = "study_id"
}

pub fn words(caller: SignedIn<Text>) -> sql.Rows<Words> {
  Words.under(studies(caller).as_parents()).readable()
}

pub fn words_to_replace(caller: SignedIn<Text>) -> sql.Writable<Words, sql.Children> {
  Words.under(studies(caller).as_parents()).writable()
}

pub type Uploads {}

Uploads is tables.OfParent {
  Parent = Studies
  name = "upload"
  parent_column = "study_id"
  author_column = "uploaded_by"
}

fn all_uploads(caller: SignedIn<Text>) -> tables.Under<Uploads> {
  Uploads.under(studies(caller).as_parents())
}

pub fn uploads(caller: SignedIn<Text>) -> sql.Rows<Uploads> { all_uploads(caller).readable() }

pub fn own_uploads(caller: SignedIn<Text>) -> sql.Writable<Uploads, sql.Children> {
  all_uploads(caller).mine(caller.owner())
}

pub fn uploads_to_withdraw(caller: SignedIn<Text>) -> tables.ByAnyone<Uploads> {
  all_uploads(caller).by_anyone()
}

pub type Associations {}

Associations is tables.OfParent {
  Parent = Uploads
  name = "association"
  parent_column = "upload_id"
}

pub fn associations(caller: SignedIn<Text>) -> sql.Writable<Associations, sql.Children> {
  Associations.under(all_uploads(caller).as_parents()).writable()
}

pub fn associations_of(caller: SignedIn<Text>, study_id: Id<Studies>) -> sql.Rows<Associations> {
  study = studies(caller).where("id = {study_id}")
  Associations.under(Uploads.under(study.as_parents()).as_parents()).readable()
}

pub type Lists {}

Lists is tables.OfParent {
  Parent = Studies
  name = "list"
  parent_column = "study_id"
}

pub Lists is row_ids.Table {
  Key = Int
  fn column() -> row_ids.Column { Lists.whole(Studies.whole()).ids_in("id") }
}

pub fn lists(caller: SignedIn<Text>) -> sql.Writable<Lists, sql.Children> {
  Lists.under(studies(caller).as_parents()).writable()
}

pub type Sets {}

Sets is tables.OfParent {
  Parent = Studies
  name = "list_set"
  parent_column = "study_id"
}

pub Sets is row_ids.Table {
  Key = Int
  fn column() -> row_ids.Column { Sets.whole(Studies.whole()).ids_in("id") }
}

pub fn sets(caller: SignedIn<Text>) -> sql.Writable<Sets, sql.Children> {
  Sets.under(studies(caller).as_parents()).writable()
}
