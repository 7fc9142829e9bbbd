#!/usr/bin/env python3
"""Opens the built page in Chromium with a large town saved, and reads back its packets."""
import functools, http.server, json, os, random, re, shutil, subprocess, tempfile, threading, time


def grid_town(corners, houses):
    rng = random.Random(1)
    junctions, addresses = [], []
    for row in range(corners):
        for column in range(corners):
            blocks = [f"{100 * at} R{row} St" for at in (column - 1, column) if 0 <= at < corners - 1]
            blocks += [f"{100 * at} C{column} Ave" for at in (row - 1, row) if 0 <= at < corners - 1]
            junctions.append(", ".join(blocks))
        for street in (f"R{row} St", f"C{row} Ave"):
            for at in range(corners - 1):
                addresses += [f"{100 * at + house} {street}" for house in houses(rng)]
    rng.shuffle(addresses)
    return addresses, junctions


def page_with(campaign):
    saved = json.dumps(json.dumps(campaign))
    seed = f"<script>localStorage.campaign = {saved}; location.replace('/')</script>"

    class Site(http.server.SimpleHTTPRequestHandler):
        def do_GET(self):
            if self.path != "/seed":
                return super().do_GET()
            self.send_response(200)
            self.send_header("Content-Type", "text/html")
            self.end_headers()
            self.wfile.write(seed.encode())

        def log_message(self, *_):
            pass

    handler = functools.partial(Site, directory=os.environ["SITE"])
    server = http.server.ThreadingHTTPServer(("127.0.0.1", 0), handler)
    threading.Thread(target=server.serve_forever, daemon=True).start()
    with tempfile.TemporaryDirectory(ignore_cleanup_errors=True) as profile:
        command = [
            os.environ.get("CHROME_PATH") or shutil.which("chromium"),
            "--headless", "--no-sandbox", f"--user-data-dir={profile}", "--virtual-time-budget=5000",
            "--dump-dom", f"http://127.0.0.1:{server.server_port}/seed",
        ]
        return subprocess.run(command, capture_output=True, text=True, timeout=240).stdout


# A grid with this many corners each way has 840 blocks.
addresses, junctions = grid_town(21, lambda rng: range(rng.randrange(50)))
began = time.time()
page = page_with({"addresses": "\n".join(addresses), "streets": "\n".join(junctions)})
doors = [int(count.replace(",", "")) for count in re.findall(r">([\d,]+) doors<", page)]
minutes = [60 * int(hours) + int(rest) for hours, rest in re.findall(r">(\d+) h (\d+) min<", page)]
print(f"{len(addresses)} doors in {time.time() - began:.1f} s, with walks of {minutes} minutes")

assert len(doors) == 12 and sum(doors) == len(addresses), doors
assert max(minutes) <= 1.1 * min(minutes), minutes

# A remark with no comma makes each exclusion be looked up among the streets.
exclusions = [f"{address} dog" for address in addresses[::4]]
began = time.time()
page = page_with({
    "addresses": "\n".join(addresses), "streets": "\n".join(junctions), "exclusions": "\n".join(exclusions),
})
doors = [int(count.replace(",", "")) for count in re.findall(r">([\d,]+) doors<", page)]
print(f"{len(exclusions)} exclusions in {time.time() - began:.1f} s")

assert sum(doors) == len(addresses) - len(exclusions), doors

# Every street is misspelled in both lists, and all but one are corrected.
streets = sorted({address.split(" ", 1)[1] for address in addresses})
misspelled = [address.replace(" ", " X", 1) for address in addresses]
left = [address for address in misspelled if address.endswith(" XR0 St")]
kept_out = misspelled[::4]
began = time.time()
page = page_with({
    "addresses": "\n".join(misspelled), "streets": "\n".join(junctions),
    "exclusions": "\n".join(f"{address} dog" for address in kept_out),
    "corrections": {f"X{street[0].lower()}{street[1:]}": street for street in streets if street != "R0 St"},
})
doors = [int(count.replace(",", "")) for count in re.findall(r">([\d,]+) doors<", page)]
print(f"{len(streets) - 1} corrections in {time.time() - began:.1f} s")

assert len(doors) == 13 and sum(doors) == len(addresses) - len(kept_out), doors
assert doors[-1] == len(set(left) - set(kept_out)) and page.count("Read as…") == 1, doors

# Both lists end their lines as a Macintosh did, and have phone numbers. Every block is locked, with a
# street to each volunteer, and has since lost a number that no house has.
on_street = {street: sum(address.endswith(f" {street}") for address in addresses[1::2]) for street in streets}
began = time.time()
page = page_with({
    "addresses": "\r".join(f"{address}, (555) 123-4567" for address in addresses),
    "streets": "\r".join(re.sub(r"\b(\d+) ", lambda low: f"{low[1]}-{int(low[1]) + 98} ", it) for it in junctions),
    "exclusions": "\r".join(f"{address} 617.555.0199" for address in addresses[::2]),
    "volunteers": len(streets),
    "locked": [[{"street": street, "low": 100 * at, "high": 100 * at + 99} for at in range(20)] for street in streets],
})
doors = [int(count.replace(",", "")) for count in re.findall(r">([\d,]+) doors<", page)]
print(f"{len(addresses)} phone numbers and {20 * len(streets)} mended blocks in {time.time() - began:.1f} s")

assert doors == list(on_street.values()) and "Unlock" in page, doors

# Every street has been respelled and corrected, while an interim left each volunteer only its first block.
on_street = {street: sum(address.endswith(f" {street}") for address in addresses) for street in streets}
lock = [[{"street": street, "low": 100 * at, "high": 100 * at + 99} for at in range(20)] for street in streets]
began = time.time()
page = page_with({
    "addresses": "\n".join(addresses),
    "streets": "\n".join(re.sub(r"\b(\d+) ", r"\1 New ", it) for it in junctions),
    "corrections": {street: f"New {street}" for street in streets},
    "volunteers": len(streets), "locked": lock, "interim": [blocks[:1] for blocks in lock],
})
doors = [int(count.replace(",", "")) for count in re.findall(r">([\d,]+) doors<", page)]
print(f"{len(streets)} respelled streets in {time.time() - began:.1f} s")

assert doors == list(on_street.values()) and "Unlock" in page, doors


def with_limit(addresses, junctions, volunteers, limit):
    """Checks that every door is in a packet that keeps to the limit, and returns how many there are."""
    began = time.time()
    page = page_with({
        "addresses": "\n".join(addresses), "streets": "\n".join(junctions),
        "volunteers": volunteers, "limit": limit,
    })
    lines = re.findall(r">([\d,]+) leaflets?</span><(b|span)[^>]*>(?:(\d+) h )?(\d+) min<", page)
    loads = {"b": [], "span": []}  # A volunteer's total is in bold, and a packet's time isn't.
    for leaflets, tag, hours, rest in lines:
        loads[tag].append((int(leaflets.replace(",", "")), 60 * int(hours or 0) + int(rest)))
    totals, packets = [minutes for _, minutes in loads["b"]], loads["span"]
    print(f"{len(addresses)} doors in {len(packets)} packets of {limit} in {time.time() - began:.1f} s")

    assert sum(leaflets for leaflets, _ in packets) == len(addresses), packets
    assert all(minutes <= limit for _, minutes in packets) and "Over the limit" not in page, packets
    assert len(totals) == volunteers, totals
    assert all(abs(total * volunteers - sum(totals)) <= sum(totals) / 10 for total in totals), totals
    return len(packets)


assert 120 <= with_limit(*grid_town(16, lambda _: range(1, 24)), volunteers=12, limit=90) <= 144

# The large town takes 307 hours, so it needs at least 154 packets of two hours, or 31 of ten.
assert with_limit(addresses, junctions, volunteers=12, limit=120) <= 185
assert with_limit(addresses, junctions, volunteers=12, limit=600) <= 40
assert with_limit(addresses, junctions, volunteers=99, limit=600) <= 120
