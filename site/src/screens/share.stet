// There's no server, so neighbors share the diary by passing a file around.
import browser
import icons { Icon }
import json
import uploads
import widgets/dialog
import ../frame { Frame }
import ../parts/merge_form { MergeForm }
import ../parts/street_form { StreetButton }
import ../rules/clock
import ../rules/street { Street }
import ../state
import ../words

pub view Share() at "/share" in Frame {
  <title>"Share · Noise Diary"</title>
  <hgroup>
    <h1>"Share with your neighbors"</h1>
    <p>
      "Your diary is kept in this browser, and nowhere else. Swap files now and then, and everyone has every entry."
    </p>
  </hgroup>
  <div class="swap">
    <Send/>
    <Receive/>
  </div>
  if not state.is_example { <Settings/> }
}

view Send() {
  fn download() {
    name = "noise-diary-{clock.date_of(state.read_clock())}.json"
    Files.download(File([json.encode(state.own)], name))
  }

  <div class="card stack">
    <h2>"Send yours"</h2>
    <p>
      "The file is your backup too. It has everyone's names, words and times at home, so send it only to people you trust."
    </p>
    <button disabled={state.is_example} on.click={download()}>
      <Icon name={icons.download}/>"Download the diary"
    </button>
    if state.is_example { <small>"You haven't started a diary yet."</small> }
  </div>
}

view Receive() {
  // Several files can come at once, and each is looked over in turn.
  var waiting = List<Street>()
  var reviewed = 0
  var refused = List<Text>()

  action read(files: List<File>) {
    queue if running

    @refused.clear()
    for file in files {
      text = await Files.read_text(file)
      if json.try_decode<Street>(text else "") is some(street) {
        @waiting.push(street)
      } else {
        @refused.push(Files.name(file))
      }
    }
  }

  <uploads.DropZone class="card stack" on.files={read(value)}>
    <h2>"Add theirs"</h2>
    <p>
      "Choose a neighbor's file, or drop it here. Nothing is counted twice, and nothing of yours is reworded."
    </p>
    <uploads.FileButton class="primary" accept=".json,application/json" on.files={read(value)}>
      <Icon name={icons.upload}/>"Open a neighbor's file"
    </uploads.FileButton>
    for i, name in @refused key i {
      <p class="alert danger" role="alert">
        "{name} isn't a noise diary, or it's damaged. Nothing was taken from it."
      </p>
    }
  </uploads.DropZone>
  if @waiting.get(@reviewed) is some(theirs) {
    <MergeForm key={@reviewed} theirs={theirs} on.close={@reviewed += 1}/>
  }
}

view Settings() {
  action ask_to_erase() {
    skip if running

    detail = "This can't be undone, unless you or a neighbor has a file of it."
    if await dialog.confirm(
      "Erase the diary from this browser?",
      detail: detail,
      accept: "Erase",
      is_destructive: true,
    ) {
      state.erase()
    }
  }

  <section>
    <h2>"This diary"</h2>
    <p class="about">
      "{state.name} has {state.own.diary.entries.size.with_noun("entry", "entries")}. "
      "Its quiet hours are {words.hours(state.own.quiet_hours)}."
    </p>
    <div class="row">
      <StreetButton>"Change the name or the hours"</StreetButton>
      <button class="ghost danger" on.click={ask_to_erase()}>"Erase this diary"</button>
    </div>
    <dialog.ConfirmDialog/>
  </section>
}
