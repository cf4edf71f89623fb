import keys
import server/scenarios { kill }
import server/test_db
import ./offers { Offer }
import ./scenes/scene

test "each offer is saved to its own listing, whatever their order"
    with scenarios, keys.Keys, keys.KeyChecks = scene.test_keys() {
  scene.with_server(() => {
    (naver, soap) = (scene.add_account("Naver", "storefront"), scene.add_item("SOAP", 0))
    for code in ["A", "B", "C", "D"] { _ = scene.add_listing(naver, code, [(soap, 1)]) }
    _ = scene.record(soap, "receipts", 100)
    kill()  // before it divides them

    changed = [4, 1, 3].map(id => Listing {
      id,
      contents: Map(),
      sales: 0,
      is_paused: false,
      offer: Offer { offered: id * 10, held: id * 10, revision: 1 },
    })

    // This calls the server's own code, and a `with` in a helper wouldn't apply to that.
    with db.Pool = db.new_pool(), db.Db = test_db.of_scene() {
      db.transaction(tx => {
        turn = access.take_turn(edit tx)
        save_offers(edit tx, turn, changed)
      })
    }

    expect test_db.rows("select offered from listing order by id")
      == [["10"], ["0"], ["30"], ["40"]]
  })
}
