// The list that's open, and everything that follows from it.
import json { Json }
import storage
import extra/code_view
import ./cards
import ./edl
import ./examples { Example }
import ./footage { Handles }
import ./name_keys
import ./rates
import ./report
import ./sheets
import ./timecode { Rate }
import ./verdicts

// The ticks are saved with their list, so that they can't be applied to another tab's.
data Saved {
  text: Text,
  rate: Rate,
  handles: Handles,
  ticks: List<Text> = [],
  is_picture_only: Bool = false,
}

Saved is Json

const first_visit = Saved {
  text: Example.lighthouse.text(),
  rate: Example.lighthouse.rate,
  handles: 0,
}

// This is only read as the page opens, so that two tabs can each have a list of their own.
live saved = storage.slot("session", first_visit)

pub var text = @saved.value.text
pub var rate = @saved.value.rate
pub var ticks = Set.of(@saved.value.ticks)
pub var is_picture_only = @saved.value.is_picture_only
pub var lists_opened = 0
var typed_handles = "{@saved.value.handles}"

pub live list = edl.read(@text)

pub live title = if @list.title is some(given) and not given.is_empty() {
  given
} else {
  "Untitled list"
}

live latest_report = report.check(@list, @rate)
pub live placed = @latest_report.placed
pub live film = @latest_report.film
pub live lanes = @latest_report.lanes
pub live found = @latest_report.found
pub live problems = @latest_report.problems

pub live fits = Rate.all.map(each_rate => rates.fit(@list, each_rate))
pub live fit = @fits[Int(@rate)]
pub live better_fit = rates.suggest(@fit, @fits)

live chosen_handles = read_handles(@typed_handles.trim())
pub live handles = @chosen_handles else 0
pub live whole_sheet = sheets.prepare(@latest_report, @title, @handles, @better_fit?.rate)

// This is for Footage to keep, and the figures at the top. A card is needed for its sound too.
pub live shown_sheet = if @is_picture_only {
  @whole_sheet.picture_only(@latest_report)
} else {
  @whole_sheet
}

pub live pull_list = @shown_sheet.pulled

// The cards in hand are the same for every list, so the browser's tabs share them.
live saved_cards = storage.slot("cards", "")
pub live typed_cards = @saved_cards.value
pub live hand = cards.read(@typed_cards)
pub live card_verdicts = verdicts.judge(@latest_report, @whole_sheet, @hand.cards, @ticks)
pub live judged = @card_verdicts.judged
pub live loose = @card_verdicts.loose

pub live is_example = Example.all.any(example => example.text() == @text)
pub live has_own_work = not @is_example and not @text.is_blank()

task save {
  restart on @text, @rate, @handles, @ticks, @is_picture_only

  latest = Saved {
    text: @text,
    rate: @rate,
    handles: @handles,
    ticks: @ticks.keys(),
    is_picture_only: @is_picture_only,
  }

  if latest != @saved.value { @saved.set(latest) }
}

pub fn replace(new_text: Str, new_rate: Rate, new_ticks: Set<Text>) {
  (@text, @rate, @ticks) = (new_text, new_rate, new_ticks)
  @lists_opened += 1
}

pub fn set_rate(chosen: Rate) { @rate = chosen }

pub fn set_picture_only(is_ticked: Bool) { @is_picture_only = is_ticked }

pub fn set_cards(typed: Str) { @saved_cards.set(typed) }

pub fn set_tick(reel: Str, is_ticked: Bool) {
  tick = name_keys.of_reel(reel)
  if is_ticked { @ticks.add(tick) } else { @ticks.swap_remove(tick) }
}

pub fn set_all_ticks(is_ticked: Bool) {
  for reel in @loose.map(one => one.reel.name) { set_tick(reel, is_ticked) }
}

pub fn clear_ticks() { @ticks = Set() }

fn read_handles(typed: Str) -> Handles? {
  if typed.is_empty() { 0 } else { Handles.of(try typed.parse_digits(10)) }
}

// These views are here because only a var's own file can tie a field to it.
pub view ListField(marks: [code_view.Mark], ...textarea) {
  <code_view.CodeField value={edit @text} marks={marks} .../>
}

pub view HandlesField() {
  <label class="handles">
    "Handles"
    <input
      inputmode="numeric"
      aria-label="Handles"
      aria-invalid={@chosen_handles is none}
      value={edit @typed_handles}
    />
    if @chosen_handles is none {
      <small class="danger" role="alert">
        "None are added. Use a whole number of frames, up to 65,535."
      </small>
    } else {
      <small>"spare frames on each side of a shot"</small>
    }
  </label>
}
