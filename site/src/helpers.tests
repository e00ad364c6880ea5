import test_tabs { BrowserTab, css, open_tab }

pub fn open_house(number: Int) -> BrowserTab {
  tab = open_tab("/")
  tab.store(:local, "knock-on-the-pipes", "\{\"last_visited\": {number}}")
  tab.reload()
  tab.set_frame_rate(10)
  tab
}

// Reads a line of the trace back, as each spike's beat and its height in the picture.
pub fn spikes(tab: BrowserTab, line: Str) -> List<(Int, Int)> {
  path = tab.attribute(css("#trace .{line}"), "d") else panic("the line has no path")
  path.split('C').list()[1..].map(curve => {
    numbers = curve.words().list().filter_map(word => word.to_int())
    ((numbers[4] - 26) / 13, 100 - numbers[5])
  })
}
