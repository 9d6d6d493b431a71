// The list that's open, and everything that follows from it.
import extra/code_view
import ./cuts
import ./edl
import ./examples { Example }
import ./findings
import ./footage { Handles }
import ./lanes
import ./reels
import ./timecode { Rate }

pub var text: Text = Example.lighthouse.text()
pub var rate = Example.lighthouse.rate
pub var handles: Handles = 0

pub live list = edl.read(@text)
pub live placed = cuts.place(@list.events, @rate)
pub live film = cuts.extent(@placed)
pub live checked = if @film is some(film) { lanes.check_all(@placed, film) } else { [] }
pub live found = findings.collect(@list, @placed, @checked, @rate)
pub live problems = @found.filter(finding => finding.is_problem())
pub live pull_list = reels.pull_list(@placed, @handles)
pub live is_example = Example.all.any(example => example.text() == @text)

pub fn set_rate(chosen: Rate) { @rate = chosen }

// This view is here because only a var's own file can tie a field to it.
pub view ListField(marks: [code_view.Mark], ...textarea) {
  <code_view.CodeField value={edit @text} marks={marks} .../>
}
