// One account's many slow requests don't hold up anyone else.
import keys
import tasks
import server/db
import server/scenarios { Reply, TestClient, wait }
import server/test_db
import ../main { server_keys }
import ./interference { hold_open, lock_counts }
import ./replies { is_conflict, pairs_in }
import ./requests { draft, draft_set, freeze, freeze_set, one_item, strike }
import ./setups { add_chains, with_draft, with_exact_study, with_set }

with scenarios
with Keys, keys.KeyChecks = server_keys()

// Has one account send twenty requests that are slow to load the counts, while `bystander` runs.
fn during_a_flood(send: concurrent fn(Int) -> Reply, status: Int, bystander: concurrent fn()) {
  _ = tasks.all(
    () => hold_open([lock_counts()], 2s),
    () => {
      wait(100ms)
      expect tasks.map_index(20, i => send(i).status()) == List.filled(20, status)
    },
    () => {
      wait(500ms)
      began = Clock.monotonic()
      bystander()
      expect Clock.monotonic() - began < 500ms
    },
  )
}

fn statements_waiting() -> Int {
  with db.Pool = db.new_pool() {
    test_db.rows("""
      select pid from pg_stat_activity
      where datname = current_database() and wait_event_type = 'Lock'
      """).size
  }
}

type LongWork = audit | draft | freeze

fn LongWork.send(self, client: TestClient) -> Reply {
  match self {
    :audit => client.get("/lists/1/problems")
    :draft => draft(client)
    :freeze => freeze(client)
  }
}

fn LongWork.send_for_set(self, client: TestClient) -> Reply {
  match self {
    :audit => client.get("/sets/1/problems")
    :draft => draft_set(client, one_item)
    :freeze => freeze_set(client)
  }
}

test "many slow audits, drafts or freezes don't keep others from the database" {
  work = each(LongWork.all)
  with_draft((lead, assistant) => {
    during_a_flood(_ => work.send(lead), if work is :draft { 201 } else { 200 }, () => {
      expect assistant.get("/lists/1").status() == 200

      // This needs a turn too, but not the counts.
      expect assistant.get("/lists/99/problems").status() == 404
    })
  })
}

test "many slow strikes don't keep others from the database, and all succeed" {
  with_exact_study((lead, assistant) => {
    add_chains(assistant, 0, spare_pairs: 21)
    expect draft(assistant, `{"direct":21}`).status() == 201
    during_a_flood(i => strike(lead, "x{i + 1}"), 200, () => {
      expect statements_waiting() == 3 and assistant.get("/lists/1").status() == 200
      expect is_conflict(strike(assistant, "fiets"), "word_not_in_list")
    })

    expect pairs_in(lead.get("/lists/1")) == "x21>y21"
  })
}

test "an account's slow work on sets and on lists shares its three turns" {
  work = each(LongWork.all)
  with_set((lead, assistant) => {
    expect draft(lead).status() == 201
    during_a_flood(
      _ => tasks.all(() => work.send_for_set(lead), () => work.send(lead)).0,
      if work is :draft { 201 } else { 200 },
      () => {
        expect statements_waiting() == 3 and assistant.get("/sets/99/problems").status() == 404
      },
    )
  })
}
