#!/usr/bin/env python3
"""Opens the built page in Chromium with a large town saved, and reads back its packets."""
import functools, http.server, json, os, random, re, shutil, subprocess, tempfile, threading, time


def grid_town(corners, houses):
    rng = random.Random(1)
    junctions, addresses = [], []
    for row in range(corners):
        for column in range(corners):
            blocks = [f"{100 * at} R{row} St" for at in (column - 1, column) if 0 <= at < corners - 1]
            blocks += [f"{100 * at} C{column} Ave" for at in (row - 1, row) if 0 <= at < corners - 1]
            junctions.append(", ".join(blocks))
        for street in (f"R{row} St", f"C{row} Ave"):
            for at in range(corners - 1):
                addresses += [f"{100 * at + house} {street}" for house in houses(rng)]
    rng.shuffle(addresses)
    return addresses, junctions


def page_with(campaign):
    saved = json.dumps(json.dumps(campaign))
    seed = f"<script>localStorage.campaign = {saved}; location.replace('/')</script>"

    class Site(http.server.SimpleHTTPRequestHandler):
        def do_GET(self):
            if self.path != "/seed":
                return super().do_GET()
            self.send_response(200)
            self.send_header("Content-Type", "text/html")
            self.end_headers()
            self.wfile.write(seed.encode())

        def log_message(self, *_):
            pass

    handler = functools.partial(Site, directory=os.environ["SITE"])
    server = http.server.ThreadingHTTPServer(("127.0.0.1", 0), handler)
    threading.Thread(target=server.serve_forever, daemon=True).start()
    with tempfile.TemporaryDirectory(ignore_cleanup_errors=True) as profile:
        command = [
            os.environ.get("CHROME_PATH") or shutil.which("chromium"),
            "--headless", "--no-sandbox", f"--user-data-dir={profile}", "--virtual-time-budget=5000",
            "--dump-dom", f"http://127.0.0.1:{server.server_port}/seed",
        ]
        return subprocess.run(command, capture_output=True, text=True, timeout=240).stdout


def opened(what, addresses, junctions, exclusions=(), ending="\n", **settings):
    """Returns the page for these lists, and prints how long it took."""
    lists = {"addresses": addresses, "streets": junctions, "exclusions": exclusions}
    began = time.time()
    page = page_with({name: ending.join(lines) for name, lines in lists.items()} | settings)
    print(f"{what} in {time.time() - began:.1f} s")
    return page


def door_counts(page):
    """Returns each packet's doors, and then each unknown street's."""
    return [int(count.replace(",", "")) for count in re.findall(r">([\d,]+) doors<", page)]


def streets_of(addresses):
    return sorted({address.split(" ", 1)[1] for address in addresses})


def count_on_each(streets, addresses):
    return [sum(address.endswith(f" {street}") for address in addresses) for street in streets]


def lock_by_street(streets):
    """Locks every block of the large town, with a street to each volunteer."""
    return [[{"street": street, "low": 100 * at, "high": 100 * at + 99} for at in range(20)] for street in streets]


def check_balance(addresses, junctions):
    page = opened(f"{len(addresses)} doors", addresses, junctions)
    doors = door_counts(page)
    minutes = [60 * int(hours) + int(rest) for hours, rest in re.findall(r">(\d+) h (\d+) min<", page)]

    assert len(doors) == 12 and sum(doors) == len(addresses), doors
    assert max(minutes) <= 1.1 * min(minutes), minutes


def check_exclusions(addresses, junctions):
    """A remark with no comma makes each exclusion be looked up among the streets."""
    exclusions = [f"{address} dog" for address in addresses[::4]]
    doors = door_counts(opened(f"{len(exclusions)} exclusions", addresses, junctions, exclusions))

    assert sum(doors) == len(addresses) - len(exclusions), doors


def check_corrections(addresses, junctions):
    """Every street is misspelled in both lists, and all but one are corrected."""
    misspelled = [address.replace(" ", " X", 1) for address in addresses]
    left = [address for address in misspelled if address.endswith(" XR0 St")]
    kept_out = misspelled[::4]
    corrections = {f"X{it[0].lower()}{it[1:]}": it for it in streets_of(addresses) if it != "R0 St"}
    page = opened(
        f"{len(corrections)} corrections", misspelled, junctions, [f"{address} dog" for address in kept_out],
        corrections=corrections,
    )
    doors = door_counts(page)

    assert len(doors) == 13 and sum(doors) == len(addresses) - len(kept_out), doors
    assert doors[-1] == len(set(left) - set(kept_out)) and page.count("Read as…") == 1, doors


def check_mended_lock(addresses, junctions):
    """The lists end their lines as a Macintosh did, and two have phone numbers. Every locked block has
    since lost a number that no house has."""
    streets = streets_of(addresses)
    page = opened(
        f"{len(addresses)} phone numbers and {20 * len(streets)} mended blocks",
        [f"{address}, (555) 123-4567" for address in addresses],
        [re.sub(r"\b(\d+) ", lambda low: f"{low[1]}-{int(low[1]) + 98} ", it) for it in junctions],
        [f"{address} 617.555.0199" for address in addresses[::2]],
        ending="\r", volunteers=len(streets), locked=lock_by_street(streets),
    )
    doors = door_counts(page)

    assert doors == count_on_each(streets, addresses[1::2]) and "Unlock" in page, doors


def check_respelled_lock(addresses, junctions):
    """Every street has been respelled and corrected, while an interim left each volunteer only its
    first block."""
    streets = streets_of(addresses)
    lock = lock_by_street(streets)
    page = opened(
        f"{len(streets)} respelled streets", addresses, [re.sub(r"\b(\d+) ", r"\1 New ", it) for it in junctions],
        corrections={street: f"New {street}" for street in streets},
        volunteers=len(streets), locked=lock, interim=[blocks[:1] for blocks in lock],
    )
    doors = door_counts(page)

    assert doors == count_on_each(streets, addresses) and "Unlock" in page, doors


def check_limit(addresses, junctions, volunteers, limit, most_packets, fewest_packets=1):
    """Every door is in a packet that keeps to the limit, and the volunteers' totals are fair."""
    page = opened(
        f"{len(addresses)} doors for {volunteers} volunteers with a limit of {limit}", addresses, junctions,
        volunteers=volunteers, limit=limit,
    )
    lines = re.findall(r">([\d,]+) leaflets?</span><(b|span)[^>]*>(?:(\d+) h )?(\d+) min<", page)
    loads = {"b": [], "span": []}  # A volunteer's total is in bold, and a packet's time isn't.
    for leaflets, tag, hours, rest in lines:
        loads[tag].append((int(leaflets.replace(",", "")), 60 * int(hours or 0) + int(rest)))
    totals, packets = [minutes for _, minutes in loads["b"]], loads["span"]

    assert fewest_packets <= len(packets) <= most_packets, len(packets)
    assert sum(leaflets for leaflets, _ in packets) == len(addresses), packets
    assert all(minutes <= limit for _, minutes in packets) and "Over the limit" not in page, packets
    assert len(totals) == volunteers, totals
    assert all(abs(total * volunteers - sum(totals)) <= sum(totals) / 10 for total in totals), totals


def main():
    # A grid with this many corners each way has 840 blocks.
    large = grid_town(21, lambda rng: range(rng.randrange(50)))
    check_balance(*large)
    check_exclusions(*large)
    check_corrections(*large)
    check_mended_lock(*large)
    check_respelled_lock(*large)

    even = grid_town(16, lambda _: range(1, 24))
    check_limit(*even, volunteers=12, limit=90, fewest_packets=120, most_packets=144)

    # The large town takes 307 hours, so it needs at least 154 packets of two hours, or 31 of ten.
    check_limit(*large, volunteers=12, limit=120, most_packets=185)
    check_limit(*large, volunteers=12, limit=600, most_packets=40)
    check_limit(*large, volunteers=99, limit=600, most_packets=120)


main()
