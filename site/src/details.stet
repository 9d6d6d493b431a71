// The tables below the timeline, a tab at a time.
import widgets/tabs
import ./cards_panel { CardsPanel }
import ./lines_panel { LinesPanel }
import ./rate_panel { RatePanel }
import ./reels_panel { ReelsPanel }
import ./session

table Tab | title: Str {
  reels   | "Footage to keep"
  cards   | "Cards"
  lines   | "Line by line"
  rates   | "Which rate?"
}

var selected = Tab.reels

pub view Details() {
  // Only the cards are there without a list.
  live offered = Tab.all.filter(tab => tab == :cards or not session.list.lines.is_empty())
  live shown = if @offered.has(@selected) { @selected } else { Tab.cards }

  <section class="panel details">
    <tabs.Tabs
      id="details"
      aria-label="Details"
      items={@offered}
      selected={@shown}
      on.select={@selected = value}
    >
      view label(tab) { {tab.title} }
    </tabs.Tabs>
    <tabs.Panel id="details" class="details-body">
      match @shown {
        :reels => <ReelsPanel/>
        :cards => <CardsPanel/>
        :lines => <LinesPanel/>
        :rates => <RatePanel/>
      }
    </tabs.Panel>
  </section>
}
