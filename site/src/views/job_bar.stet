// The board's name, and the ways to start another, save this one or open a saved one.
import icons { Icon }
import json
import uploads { FileButton }
import widgets/dialog
import widgets/menus { Menu, MenuItem }
import widgets/toasts
import ../rules/job { Job }
import ../samples/samples
import ../sight
import ../work
import ./downloads

pub view JobBar() {
  <div class="job-bar">
    <input
      aria-label="Name of the board"
      placeholder="Name this board"
      value={work.job.name}
      on.change={work.set_name(value)}
    />
    <Menu class="ghost">
      view label() { <Icon name={icons.file_plus}/>"New" }
      <MenuItem on.click={start(Job {})}>"Empty board"</MenuItem>
      <MenuItem on.click={start(samples.monitor())}>"Example: air monitor"</MenuItem>
      <MenuItem on.click={start(samples.lamp())}>"Example: desk lamp, in Chinese"</MenuItem>
    </Menu>
    <FileButton
      class="ghost"
      accept=".json"
      multiple={false}
      on.files={for file in value { open_job(file) }}
    >
      <Icon name={icons.folder_open}/>"Open"
    </FileButton>
    <button
      class="ghost"
      on.click={downloads.save("kitlist.json", "application/json", json.encode(work.job))}
    >
      <Icon name={icons.save}/>"Save"
    </button>
  </div>
}

pub view ExampleNotice() {
  if work.job.parts_text == samples.monitor().parts_text {
    <p class="example">
      <span>
        <b>"This is an example,"</b>
        " with five mistakes in its sources. Follow it through the stages above."
      </span>
      <button class="small primary" on.click={start(Job {})}>"Start my own board"</button>
    </p>
  }
}

action start(next: Job) {
  skip if running

  await replace_job(next)
}

action open_job(file: File) {
  skip if running

  if job.from_file(await Files.read_text(file) else "") is some(next) {
    await replace_job(next)
  } else {
    toasts.show(
      "That isn't a board that Kitlist saved. To load a list, use Open a file beside it.",
      kind: :error,
    )
  }
}

// The browser keeps only one board, so the person is asked before their own work is dropped.
fn replace_job(next: Job) {
  is_own_work = not [Job {}, samples.monitor(), samples.lamp(), next].has(work.job)
  if is_own_work {
    detail = "Its lists, decisions and changes will be gone, unless you've saved it as a file."
    if not await dialog.confirm(
      "Replace this board?",
      detail: detail,
      accept: "Replace it",
      is_destructive: true,
    ) {
      return
    }
  }

  work.set_job(next)
  sight.start_over()
}
