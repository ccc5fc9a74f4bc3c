// The markup check doesn't notice what can only be read with a mouse.
import test_tabs { css }
import server/scenarios
import ../share/period { feb }
import ./helpers/company { record, set_up }
import ./main { play }

with scenarios, test_tabs

test "Tab reaches everything that has a tooltip" {
  set_time_limit(2m)
  play(() => {
    co = set_up()
    stay = record(co.ann, co.school, co.generator, feb(20))
    _ = record(co.bo, co.bridge, co.compactor, feb(8))
    tab = each(copy co.ann, copy co.cleo).open_tab("/")
    screens: List<Text> = [
      "/", "/machines", "/calendar", "/jobs", "/jobs/{co.school}", "/stays/{stay.id}", "/months",
      "/months/2027-02", "/people", "/account",
    ]

    for address in screens {
      tab.visit(address)
      expect tab.count(css("[data-tip]:not(a[href], button, [tabindex='0'])")) == 0
    }
  })
}
