// Opens the locks that earlier versions of the page saved.
import test_tabs { css }
import ../helpers { doors_by_packet, downloaded_holders, listed_corrections, open_saved, read_as }

with test_tabs

test "a campaign that an older page saved has no limit, and keeps its lock" {
  set_time_limit(120s)
  tab = open_saved(
    `{"addresses": "1 Oak St\n101 Oak St", "streets": "0 Oak St, 100 Oak St", "volunteers": 2,`
      + `"locked": [[{"street": "Oak St", "low": 0, "high": 99}]]}`
  )
  expect tab.value("Walk limit") == "" and tab.is_disabled("Walk limit")
  expect tab.texts(css(".roster .doors")) == ["2 doors"]
}

test "one that it saved with short street names keeps its lock and its corrections" {
  set_time_limit(120s)
  saved = `{"addresses":"1 Oak St\n1 North St\n3 Nroth St\n3 Court Rd",`
    + `"streets":"0 Oak St, 0 North St","corrections":{"Nroth St":"N St","Ct Rd":"Oak St"},`
    + `"volunteers":2,"names":["Ann","Bob"],"holders":[0,1],`
    + `"locked":[[{"street":"Oak St","low":0,"high":99}],[{"street":"N St","low":0,"high":99}]]}`
  tab = open_saved(saved)
  for _ in 0..2 {
    expect tab.is_visible("Unlock")
    expect listed_corrections(tab) == ["Nroth St is read as North St", "Court Rd is read as Oak St"]
    expect downloaded_holders(tab)
      == ["Ann: 1 Oak St", "Ann: 3 Oak St", "Bob: 1 North St", "Bob: 3 North St"]
    tab.reload()
  }
}

// What the page saved, word for word, once Aish Rd was read as Ash Rd in the `both_respelled` of
// respelling.tests.
const half_corrected =
  `{"edition":2,"title":"","addresses":"1 Oak St\n2 Oak St\n3 Oak St\n4 Aish Rd\n5 Elm Ave\n`
    + `6 Yew Ln\n7 Yew Ln\n8 Bish Rd\n9 Fir Ln\n10 Ivy Ln\n11 Bay St\n12 Bay St\n13 Bay St\n`
    + `14 Bay St","streets":"0 Oak St, 0 Ash Rd\n0 Ash Rd, 0 Elm Ave\n0 Yew Ln, 0 Bush Rd\n`
    + `0 Bush Rd, 0 Fir Ln\n0 Bay St, 0 Ivy Ln\n0 Ivy Ln, 0 Oak St\n0 Elm Ave, 0 Bay St\n`
    + `0 Fir Ln, 0 Bay St","exclusions":"","corrections":{"Aish Rd":"Ash Rd"},"volunteers":3,`
    + `"limit":60,"pace":{"house":45,"building":180,"apartment":15,"side":90},"names":[],"seed":0,`
    + `"locked":[[{"street":"Oak St","low":0,"high":99},{"street":"Aish Rd","low":0,"high":99},`
    + `{"street":"Elm Ave","low":0,"high":99}],[{"street":"Yew Ln","low":0,"high":99},`
    + `{"street":"Bish Rd","low":0,"high":99},{"street":"Fir Ln","low":0,"high":99}],`
    + `[{"street":"Bay St","low":0,"high":99}]],"given_up":[],"interim":[[{"street":"Oak St",`
    + `"low":0,"high":99},{"street":"Ash Rd","low":0,"high":99},{"street":"Elm Ave","low":0,`
    + `"high":99},{"street":"Ivy Ln","low":0,"high":99},{"street":"Aish Rd","low":0,"high":99}],`
    + `[{"street":"Yew Ln","low":0,"high":99},{"street":"Bish Rd","low":0,"high":99}],`
    + `[{"street":"Bay St","low":0,"high":99},{"street":"Fir Ln","low":0,"high":99}]],`
    + `"holders":[0,1,2]}`

test "one that was saved between two corrections keeps its interim, and the lock beneath that" {
  set_time_limit(120s)
  tab = open_saved(half_corrected)
  expect tab.is_visible("Unlock")
  expect doors_by_packet(tab, 3) == ["1 2 3 4 5 10", "6 7", "9 11 12 13 14"]
  read_as(tab, "Bish Rd", "Bush Rd")
  expect doors_by_packet(tab, 3) == ["1 2 3 4 5 10", "6 7 8 9", "11 12 13 14"]
}

test "the page still saves those very words, so an earlier version can open them too" {
  set_time_limit(120s)
  uncorrected = half_corrected.replace(`"Aish Rd":"Ash Rd"`, "").replace("interim", "ignored")
  tab = open_saved(uncorrected)
  read_as(tab, "Aish Rd", "Ash Rd")
  expect tab.stored(:local, "campaign") == half_corrected
}
