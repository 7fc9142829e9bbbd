// The plan as CSV, with a row for each door in walking order, and then for each unplaced address.
import csv
import ./campaign { Campaign }
import ./plan { Plan }
import ./report { Summary, Unplaced }

pub fn of_plan(campaign: Campaign, plan: Plan, summaries: [Summary], unplaced: [Unplaced]) -> Text {
  var out = csv.Writer.for_people(',')
  out.write_row(["Packet", "Volunteer", "Leg", "Address", "Note"])
  for index, packet in plan.packets {
    who = campaign.who(summaries[index].volunteer)
    for at, leg in packet.legs {
      for door in leg.doors {
        out.write_row(["{index + 1}", who, "{at + 1}", door.label(), ""])
      }
    }
  }

  for it in unplaced { out.write_row(["Unplaced", "", "", it.address, it.reason]) }

  // Excel needs the byte-order mark to read accents.
  "\u{feff}" + out.take_text()
}
