#!/usr/bin/env python3
# Four storefronts sell out one shelf at once, through two copies of the server. Each follows the
# steps in README.md, and sells whatever it's displaying.
import random
import sys
import time
from concurrent.futures import ThreadPoolExecutor

sys.dont_write_bytecode = True
from server import SELLER, running

SOAPS, BOXES = 600, 40

with running(0) as first, running(1) as second:
    soap, box = (first.call(SELLER, "POST", "/items", {"sku": sku, "name": sku})["id"] for sku in ["SOAP", "BOX"])
    recipes = {"SINGLE": {soap: 1}, "1+1": {soap: 2}, "GIFT": {soap: 3, box: 1}}
    tokens = []
    for name in ["Naver", "Coupang", "Gmarket", "11st"]:
        shop, token = first.add_storefront(name)
        tokens.append(token)
        for code, recipe in recipes.items():
            contents = [{"item_id": item, "pieces": pieces} for item, pieces in recipe.items()]
            listing = {"storefront_id": shop, "code": code, "title": code, "contents": contents}
            second.call(SELLER, "POST", "/listings", listing)

    first.call(SELLER, "POST", f"/items/{box}/receipts", {"pieces": BOXES})
    first.call(SELLER, "POST", f"/items/{soap}/receipts", {"pieces": SOAPS})
    deadline = time.monotonic() + 120

    def sell(number):
        """Returns the pieces that it has sold. The last storefront has no customers, so its stock has to move."""
        token, rng, sold, orders = tokens[number], random.Random(number), {soap: 0, box: 0}, 0
        copy = lambda: rng.choice([first, second])
        while copy().call(SELLER, "GET", f"/items/{soap}")["ordered"] < SOAPS - 10:
            assert time.monotonic() < deadline, "the stock is stuck"
            for listing in copy().call(token, "GET", "/listings")["items"]:
                displayed = listing["offer"]["offered"]
                confirmation = {"revision": listing["offer"]["revision"], "displayed": displayed}
                status, reply = copy().send(token, "POST", f"/listings/{listing['id']}/confirmations", confirmation)
                assert status == 200 or reply["code"] == "wrong_revision", reply
                if displayed == 0 or number == 3:
                    continue

                orders += 1
                quantity = rng.randint(1, min(displayed, 3))
                new = {"reference": str(orders), "listing_id": listing["id"], "quantity": quantity}
                order = first.call(token, "POST", "/orders", new)
                assert order["oversold"] == order["unfillable"] == 0 and second.call(token, "POST", "/orders", new) == order
                if rng.random() < 0.2:
                    copy().call(token, "POST", f"/orders/{order['id']}/cancel")
                    continue

                for item, pieces in recipes[listing["code"]].items():
                    sold[item] += pieces * quantity

            time.sleep(0.02)

        return sold

    with ThreadPoolExecutor(4) as pool:
        sales = list(pool.map(sell, range(4)))

    for item, received in [(soap, SOAPS), (box, BOXES)]:
        counts = second.call(SELLER, "GET", f"/items/{item}")
        assert counts["ordered"] == sum(sold[item] for sold in sales) <= received, counts
        assert counts["free"] >= 0, counts
