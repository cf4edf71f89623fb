// Scenes in which the clocks of the server and the database are wrong, or disagree.
import keys
import random
import sql
import server/scenarios {
  TestClient, TestHost, becomes_true, checkpoint, host, kill, main_host, start, wait,
}
import server/test_db
import ./scene { add_account, add_item, open_listing, record, seller, with_server }

with scenarios
with keys.Keys, keys.KeyChecks = scene.test_keys()

// Listing 1 is a single of item 1, of which there's none yet.
fn with_single(steps: fn()) {
  with_server(() => {
    _ = open_listing(add_account("Naver", "storefront"), "A", [(add_item("SOAP", 0), 1)])
    steps()
  })
}

// The database goes by the clock of the scene's first machine, so this one has a clock of its own.
fn start_copy(name: Str, ahead_by: Duration) -> TestHost {
  machine = host(name)
  machine.move_clock(ahead_by)
  url = test_db.url.replace("127.0.0.1", "server")
  machine.start_service("HOST=0.0.0.0 HOSTS={name} PORT=8090 DATABASE_URL={url}")
  machine
}

fn receive(client: TestClient, pieces: Int) {
  expect client.post("/items/1/receipts", "\{\"pieces\":{pieces}}").status() == 200
}

fn is_offered_within(time: Duration, client: TestClient, units: Int) -> Bool {
  becomes_true(time, () => client.get("/listings/1").int_at("offer.offered") == units)
}

test "offers follow a receipt under a wrong clock, and after a restart with the right one" {
  ahead_by = each(9h, 30s, -9h)
  with_single(() => {
    kill()
    (wrong, client) = (start_copy("wrong", ahead_by), seller().with_host("wrong"))
    receive(client, 100)
    expect is_offered_within(2s, client, 100)

    wrong.kill()
    start([])
    receive(seller(), 50)
    expect is_offered_within(2s, seller(), 150)
  })
}

fn change_one_row(statement: sql.Statement) { expect scene.execute([statement]) == [1] }

// Earlier builds set the time of a division by their own clock.
fn postpone_division(by: Duration) { change_one_row("update division set due_at = now() + {by}") }

test "a database that an earlier build left stalled catches up, with no further change" {
  with_single(() => {
    _ = record(1, "receipts", 100)
    kill()
    postpone_division(9h)
    expect test_db.rows("select offered from listing") == [["0"]]

    since = checkpoint()
    start([])
    expect is_offered_within(5s, seller(), 100)
    expect since.was_logged("a wrong clock")
  })
}

const clock_errors: List<Duration> = [3s, 30s, 9h, 400 * 24h, -3s, -30s, -9h, -400 * 24h]

// Each round disturbs a clock just before a receipt, or while its division is waiting.
test "offers follow each change, whichever clocks are wrong and whenever they're changed" {
  set_time_limit(2m)
  var rng = random.new(u64(each(1, 2, 3)))
  with_single(() => {
    kill()
    names = ["first", "second"]
    copies = names.map(name => start_copy(name, clock_errors[rng.below(clock_errors.size)]))
    for round in 1..=40 {
      client = seller().with_host(names[rng.below(2)])
      is_waiting = rng.below(2) == 0
      if is_waiting { receive(client, 1) }

      (machine, error) = (copies[rng.below(2)], clock_errors[rng.below(clock_errors.size)])
      match rng.below(4) {
        0 => machine.move_clock(error)
        1 => {
          machine.kill()
          machine.move_clock(error)
          machine.start()
        }
        2 => main_host().move_clock(error)
        else => postpone_division(error)
      }

      if not is_waiting { receive(client, 1) }
      expect is_offered_within(2s, client, round)
      wait(Duration.from_ms(rng.below(1_000)))
    }
  })
}

// Nothing asks for a division when a sale stops being recent, or for this receipt.
fn receive_unannounced() {
  change_one_row("""
    with added as (
      insert into movement (item_id, kind, pieces, recorded_by) values (1, 'receipt', 5, 1))
    update item set on_hand = 5
    """)
}

test "the hourly division goes on after a wrong clock is corrected" {
  set_time_limit(2m)
  (error, wrong) = (each(30 * 24h, -30 * 24h), each("copy", "server"))
  with_single(() => {
    kill()
    _ = start_copy("copy", 0s)
    host(wrong).move_clock(error)
    wait(61m, jumps: 4)
    wait(30s)
    host(wrong).move_clock(-error)
    wait(30s)

    receive_unannounced()
    wait(1h, jumps: 4)
    expect is_offered_within(30s, seller().with_host("copy"), 5)
  })
}
