// Scenes with crashes, lost messages and outages.
import keys
import sim { FaultKind }
import tasks
import server/scenarios { becomes_true }
import ./scene {
  add_account, add_item, close, item_count, offered, open_listing, report, wait_for_division,
  with_server,
}

with scenarios
with keys.Keys, keys.KeyChecks = scene.test_keys()

const fault_groups: List<List<FaultKind>> = [
  [:lost_request, :late_request],
  [:lost_reply, :silence],
  [:slow, :outage],
  [:crash, :process_crash, :power_loss, :torn_power_loss],
]

// A simulation tries only about 130 faults, which is too few for these scenes. So each test runs
// once for each group, and once for all of the other kinds. This returns the kinds to leave out.
fn all_but_one_group() -> List<FaultKind> {
  chosen = fault_groups.get(each(0..fault_groups.size + 1))
  if chosen is some(group) {
    FaultKind.all.filter(kind => not group.has(kind))
  } else {
    fault_groups.flat_map(group => group)
  }
}

test "whatever fails, an order that's reported twice at once and then again counts once" {
  set_time_limit(5m)
  left_out = all_but_one_group()
  with_server(() => {
    (naver, soap) = (add_account("Naver", "storefront"), add_item("SOAP", 10))
    pair = open_listing(naver, "1+1", [(soap, 2)])
    simulate(except: left_out, () => { _ = tasks.map_index(2, _ => report(naver, "N-1", pair, 2)) })

    expect report(naver, "N-1", pair, 2).int_at("oversold") == 0
    expect item_count(soap, "ordered") == 4 and offered([pair]) == [3]
  })
}

test "whatever fails, a cancellation that's retried frees its pieces once, and they're offered" {
  set_time_limit(5m)
  left_out = all_but_one_group()
  with_server(() => {
    (naver, soap) = (add_account("Naver", "storefront"), add_item("SOAP", 10))
    pair = open_listing(naver, "1+1", [(soap, 2)])
    order = report(naver, "N-1", pair, 2).int_at("id")
    expect report(naver, "N-2", pair, 2).status() == 201
    wait_for_division()
    simulate(except: left_out, () => { _ = close(naver.client, order, "cancel") })

    expect close(naver.client, order, "cancel").text_at("status") == "canceled"
    expect item_count(soap, "ordered") == 4 and item_count(soap, "on_hand") == 10
    expect becomes_true(1m, () => offered([pair]) == [3])
  })
}
