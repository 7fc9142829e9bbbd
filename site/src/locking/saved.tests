// Opens the locks that earlier versions of the page saved.
import test_tabs { css }
import ../helpers { downloaded_holders, listed_corrections, open_saved }

with test_tabs

test "a campaign that an older page saved has no limit, and keeps its lock" {
  set_time_limit(120s)
  tab = open_saved(
    `{"addresses": "1 Oak St\n101 Oak St", "streets": "0 Oak St, 100 Oak St", "volunteers": 2,`
      + `"locked": [[{"street": "Oak St", "low": 0, "high": 99}]]}`
  )
  expect tab.value("Walk limit") == "" and tab.is_disabled("Walk limit")
  expect tab.texts(css(".roster .doors")) == ["2 doors"]
}

test "one that it saved with short street names keeps its lock and its corrections" {
  set_time_limit(120s)
  saved = `{"addresses":"1 Oak St\n1 North St\n3 Nroth St\n3 Court Rd",`
    + `"streets":"0 Oak St, 0 North St","corrections":{"Nroth St":"N St","Ct Rd":"Oak St"},`
    + `"volunteers":2,"names":["Ann","Bob"],"holders":[0,1],`
    + `"locked":[[{"street":"Oak St","low":0,"high":99}],[{"street":"N St","low":0,"high":99}]]}`
  tab = open_saved(saved)
  for _ in 0..2 {
    expect tab.is_visible("Unlock")
    expect listed_corrections(tab) == ["Nroth St is read as North St", "Court Rd is read as Oak St"]
    expect downloaded_holders(tab)
      == ["Ann: 1 Oak St", "Ann: 3 Oak St", "Bob: 1 North St", "Bob: 3 North St"]
    tab.reload()
  }
}
