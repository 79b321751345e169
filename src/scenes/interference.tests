// Ways to make requests overlap, and to change the database behind the server's back.
import sql
import tasks
import server/db
import server/scenarios { Reply, TestClient, wait }
import server/test_db

// ## Races

// A transaction that the database stalls for seconds is rolled back, with a 503 that asks for a
// retry. A simulation may stall the retry too.
pub fn patiently(send: fn() -> Reply) -> Reply {
  for _ in 0..4 {
    reply = send()
    if reply.status() != 503 { return reply }
  }

  send()
}

// Sends two requests at the same time, in many orders.
pub fn race(one: concurrent fn() -> Reply, other: concurrent fn() -> Reply) -> (Reply, Reply) {
  simulate(only: [:slow], () => tasks.all(() => patiently(one), () => patiently(other)))
}

// Freezes the list or set at `address` twice, while `spoil` changes the data of revision 2 so that
// it breaks a rule. `spoil` has to get `status`.
pub fn race_freezes(lead: TestClient, address: Str, spoil: concurrent fn() -> Reply, status: Int) {
  replies = simulate(only: [:slow], () => tasks.map_index(3, i => {
    patiently(() => if i == 0 { spoil() } else { lead.post("{address}/freeze", "") })
  }))

  saved = lead.get(address)
  expect replies[0].status() == status and saved.int_at("revision") == 2
  expect replies[1..].all(reply => reply.status() == 409 or reply.body == saved.body)
  expect saved.contains("frozen_at") == replies[1..].any(reply => reply.status() == 200)
}

// ## Statements

// Runs a statement behind the server's back, and returns how many rows it changed.
pub fn run_sql(statement: sql.Statement) -> Int {
  with db.Pool = db.new_pool(), db.Db = test_db.of_scene() { db.execute(statement) }
}

// Runs these statements in a transaction, which holds its locks for a while before it commits.
pub fn hold_open(statements: [sql.Statement], duration: Duration) {
  with db.Pool = db.new_pool(), db.Db = test_db.of_scene() {
    db.transaction_no_retry(tx => {
      for statement in statements { _ = tx.execute_and_count(statement) }
      wait(duration)
    })
  }
}

// Sends a request after these statements have run, and half a second before they commit.
pub fn during_transaction(statements: [sql.Statement], send: concurrent fn() -> Reply) -> Reply {
  (_, reply) = tasks.all(
    () => hold_open(statements, 1s),
    () => {
      wait(500ms)
      send()
    },
  )

  reply
}

// This stands for a large upload that's under way.
pub fn new_revision() -> sql.Statement { "update study set revision = revision + 1" }

// Until the commit, a request can read a study but not its counts.
pub fn lock_counts() -> sql.Statement { "lock table association" }
