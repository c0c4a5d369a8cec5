// The part of Record progress that says which vulnerable jobs are under way.
import ../progress { Unfinished }
import ../rules/house { JobId }
import ../wording

pub view BegunJobs(offered: List<Unfinished>, edit begun: List<JobId>) {
  fn tick(id: JobId, is_begun: Bool) {
    @begun.retain(other => other != id)
    if is_begun { @begun.push(id) }
  }

  <fieldset class="begun-jobs">
    <legend>"Begun, but not finished"</legend>
    <small class="muted">
      "Begun work stands open to the rain, so it's covered first. "
      "The page can't know how much is done, so the job is planned whole, at its full days and price."
    </small>
    for row in offered key row.job.id {
      <div>
        if row.planned_from is some(day) {
          <p class="question">
            "The plan had you begin {row.job.name} on {wording.date(day)}. Did you?"
          </p>
        }
        <label>
          <input
            type="checkbox"
            checked={@begun.has(row.job.id)}
            disabled={not row.waits_for.is_empty()}
            on.change={tick(row.job.id, checked)}
          />
          "We've begun {row.job.name}"
        </label>
        if not row.waits_for.is_empty() {
          <small class="muted waits-for">
            "First tick {wording.list(row.waits_for.map(job => job.name))} as finished."
          </small>
        }
      </div>
    }
  </fieldset>
}
