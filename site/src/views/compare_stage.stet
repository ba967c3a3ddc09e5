// The fifth stage, which reports where the two sources disagree and lets a person settle it.
import icons { Icon }
import ../rules/issues { Issue }
import ../rules/labels
import ../rules/list_columns
import ../rules/parts { Part }
import ../rules/sheet { Snag }
import ../sight { Source }
import ../work
import ./change_dialog
import ./change_list { ChangeList }
import ./common { Labels, LineLink, StageHeader }

// Sources for two different boards would otherwise draw thousands of cards.
const batch = 50

pub view CompareStage() {
  var limit = batch
  live list_snags = work.outcome.list.snags.filter(snag => snag.ticks_under is none)

  <StageHeader
    title="Compare the list with the layout"
    about="Mend the source, or settle a conflict here. Until then its part is neither placed nor ordered."
  />
  if work.outcome.is_empty() and work.outcome.snag_count() == 0 {
    <p class="empty">"Paste both sources, and they're compared here."</p>
  } else if work.open_count == 0 {
    <p class="all-clear" role="status">
      <Icon name={icons.circle_check}/>
      "Every position has one part or is empty on purpose, in every variant."
    </p>
  }
  <ul class="issues" tabindex="-1">
    for at, snag in work.outcome.list.questions key at { <QuestionCard snag={snag}/> }
    <Snags source={:parts} snags={@list_snags.first_items(@limit)}/>
    <Snags source={:positions} snags={work.outcome.layout.snags.first_items(@limit)}/>
    for issue in work.issues.first_items(@limit) key issue.id() { <IssueCard issue={issue}/> }
  </ul>
  if max(work.issues.size, max(@list_snags.size, work.outcome.layout.snags.size)) > @limit {
    <button on.click={@limit += batch}>"Show more"</button>
  }
  if not work.job.changes.is_empty() { <ChangeList/> }
}

view Snags(source: Source, snags: [Snag]) {
  for at, snag in snags key at {
    <li class="issue">
      <header>
        <h3>"Line not fully read"</h3>
        <span class="end"><LineLink source={source} line={snag.line}/></span>
      </header>
      <p>{snag.why}</p>
    </li>
  }
}

// It stays in its place once it's answered, so that the answer can be taken back.
view QuestionCard(snag: Snag) {
  heading = snag.ticks_under else return
  is_answered = list_columns.is_answered(snag, work.job.not_about_fitting)

  <li class="issue" class.settled={is_answered} tabindex="-1">
    <header>
      <h3>"Line not fully read"</h3>
      <span class="end"><LineLink source={:parts} line={snag.line}/></span>
    </header>
    <p>{snag.why}</p>
    <footer>
      if is_answered {
        <span class="decision"><Icon name={icons.check}/>"{heading} isn't about fitting"</span>
        <button
          class="small ghost end"
          aria-label="Reopen {heading}"
          on.click={work.set_not_about_fitting(heading, false)}
        >
          "Reopen"
        </button>
      } else {
        <button class="small" on.click={work.set_not_about_fitting(heading, true)}>
          "{heading} isn't about fitting"
        </button>
      }
    </footer>
  </li>
}

view IssueCard(issue: Issue) {
  // The one variant to settle it for, or none for all that have it.
  var only_id: Int? = none

  live variant_ids: List<Int> = if @only_id is some(id) { [id] } else { issue.variant_ids() }

  fn decide(part: Part?) { work.decide(@variant_ids, issue, part) }

  name = labels.condense(issue.labels())

  <li class="issue" class.settled={not issue.is_open()} tabindex="-1">
    <header>
      <Labels names={issue.labels()}/>
      <h3>{issue.conflict.problems[0].title()}</h3>
      <span class="where muted">"in {issue.variants.map(variant => variant.name).join(", ")}"</span>
      <span class="end"><LineLinks issue={issue}/></span>
    </header>
    <p>{issue.conflict.text()}</p>
    <footer>
      if issue.is_open() {
        if issue.is_about_change() {
          <button
            class="small"
            aria-label="Keep the change at {name}"
            on.click={change_dialog.keep(issue.labels(), @variant_ids)}
          >
            "Keep the change"
          </button>
          <button
            class="small"
            aria-label="Take back the change at {name}"
            on.click={work.take_back(@variant_ids, issue.labels())}
          >
            "Take it back"
          </button>
        } else {
          for at, part in Set.of(issue.conflict.options).keys() key at {
            <button
              class="small"
              aria-label="{fit_text(issue, part)} at {name}"
              on.click={decide(part)}
            >
              {fit_text(issue, part)}
            </button>
          }
          <button class="small" aria-label="Leave {name} empty" on.click={decide(none)}>
            "Leave empty"
          </button>
        }
        <button
          class="small"
          aria-label="Change {name}"
          on.click={change_dialog.open(issue.labels(), @variant_ids)}
        >
          "Change"
        </button>
        if issue.variants.size > 1 {
          <select class="end" aria-label="Variants to settle {name} for" value={edit @only_id}>
            <option value="">"For all {issue.variants.size}"</option>
            for variant in issue.variants {
              <option value="{variant.id}">"For {variant.name}"</option>
            }
          </select>
        }
      } else {
        <span class="decision">
          <Icon name={icons.check}/>
          if issue.verdict is :fitted(part) { "{fit_text(issue, part)}" } else { "Leave empty" }
        </span>
        <button class="small ghost end" aria-label="Reopen {name}" on.click={work.reopen(issue)}>
          "Reopen"
        </button>
      }
    </footer>
  </li>
}

// The lines about the first of its positions, which stands for the rest.
view LineLinks(issue: Issue) {
  position = issue.positions[0]

  for line in Set.of(position.requests.map(request => request.line)).keys() {
    <LineLink source={:parts} line={line}/>
  }
  for spot in position.spots key spot.line { <LineLink source={:positions} line={spot.line}/> }
}

fn fit_text(issue: Issue, part: Part) -> Text {
  "{if issue.conflict.problems.has(:off_board) { "Hand-fit" } else { "Fit" }} {part.text()}"
}
