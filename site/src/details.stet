// The tables below the timeline, a tab at a time.
import widgets/tabs
import ./lines_panel { LinesPanel }
import ./rate_panel { RatePanel }
import ./reels_panel { ReelsPanel }

table Tab | title: Str {
  reels   | "Footage to keep"
  lines   | "Line by line"
  rates   | "Which rate?"
}

var selected = Tab.reels

pub view Details() {
  <section class="panel details">
    <tabs.Tabs
      id="details"
      aria-label="Details"
      items={Tab.all}
      selected={@selected}
      on.select={@selected = value}
    >
      view label(tab) { {tab.title} }
    </tabs.Tabs>
    <tabs.Panel id="details" class="details-body">
      match @selected {
        :reels => <ReelsPanel/>
        :lines => <LinesPanel/>
        :rates => <RatePanel/>
      }
    </tabs.Panel>
  </section>
}
