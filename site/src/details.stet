// The tables below the timeline, a tab at a time.
import widgets/tabs
import ./lines_panel { LinesPanel }
import ./reels_panel { ReelsPanel }

table Tab | title: Str {
  reels   | "Footage to keep"
  lines   | "Line by line"
}

var selected = Tab.reels

pub view Details() {
  <section class="panel details">
    <tabs.Tabs
      id="details"
      aria-label="Details"
      items={Tab.all}
      selected={@selected}
      on.select={@selected = value}
    >
      view label(tab) { {tab.title} }
    </tabs.Tabs>
    <tabs.Panel id="details" class="details-body">
      match @selected {
        :reels => <ReelsPanel/>
        :lines => <LinesPanel/>
      }
    </tabs.Panel>
  </section>
}
