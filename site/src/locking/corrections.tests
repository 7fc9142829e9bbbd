// Makes and removes corrections under a lock, which takes no door from a locked packet.
import test_tabs
import ../helpers {
  doors_by_packet, open_campaign, read_as, remove_correction, row_addresses, row_streets, workloads,
}
import ../rules/campaign { Campaign }
import ../rules/helpers as towns { blocks_of, lock_of }

with test_tabs

test "under a lock, a correction is a late change, and removing it leaves nothing behind" {
  set_time_limit(120s)
  tab = open_campaign(Campaign {
    addresses: row_addresses() + "21 Oka St\n401 Oka St",
    streets: row_streets + "300 Oak St, 400 Oak St",
    volunteers: 2,
    limit: 36,
  })

  tab.click("Lock")
  (before, doors) = (workloads(tab), doors_by_packet(tab, 2))
  expect before.map(lines => copy lines[1]) == ["1 40 leaflets 36 min", "2 40 leaflets 36 min"]

  read_as(tab, "Oka St", "Oak St")
  expect tab.is_visible("Unlock")
  expect workloads(tab).map(lines => lines[1..].join(", "))
    == ["1 Over the limit 41 leaflets 37 min", "2 40 leaflets 36 min, 3 1 leaflet 4 min"]
  expect doors_by_packet(tab, 3) == [doors[0].replace(" 20 ", " 20 21 "), doors[1], "401"]
  expect doors[1].ends_with("320")

  remove_correction(tab, "Oka St")
  expect workloads(tab) == before and tab.is_visible("Unlock")
}

test "a locked packet that a barrier has cut keeps the same part, whichever gains or loses doors" {
  set_time_limit(120s)
  is_removal = each(false, true)
  tab = open_campaign(Campaign {
    addresses: "1 Oak St\n2 Oak St\n101 Oak St\n102 Oka St\n103 Oka St\n201 Oak St\n301 Oak St",
    streets: "0 Oak St | 100 Oak St\n0 Oak St, 200 Oak St\n200 Oak St, 300 Oak St\n100 Oak St, 300 Oak St",
    corrections: if is_removal { Map.of(["Oka St"], it => (Text(it), "Oak St")) } else { Map() },
    volunteers: 2,
    limit: each(none, some(60)),
    lock: lock_of(
      [blocks_of("0 Oak St, 100 Oak St"), blocks_of("200 Oak St, 300 Oak St")],
      holders: [0, 1],
    ),
  })

  expect doors_by_packet(tab, 2)
    == if is_removal { ["101 102 103", "1 2 201 301"] } else { ["1 2", "101 201 301"] }

  if is_removal { remove_correction(tab, "Oka St") } else { read_as(tab, "Oka St", "Oak St") }
  tab.reload()
  expect tab.is_visible("Unlock")
  expect doors_by_packet(tab, 2)
    == if is_removal { ["101", "1 2 201 301"] } else { ["1 2", "101 102 103 201 301"] }
}

test "a late block that has joined a locked packet stays there, though a correction fills that" {
  set_time_limit(120s)
  tab = open_campaign(Campaign {
    addresses: "1 Oak St\n2 Oka St\n3 Oka St\n101 Oak St\n201 Oak St\n202 Oak St",
    streets: row_streets,
    volunteers: 2,
    limit: each(none, some(9)),
    lock: lock_of([blocks_of("0 Oak St"), blocks_of("200 Oak St")], holders: [0, 1]),
  })

  expect doors_by_packet(tab, 2) == ["1 101", "201 202"]
  read_as(tab, "Oka St", "Oak St")
  expect doors_by_packet(tab, 2) == ["1 2 3 101", "201 202"]
}
