// A diary of night-time noise that neighbors keep together. Each screen has its own file.
import calls { CallError }
import widgets/dialog
import ./state
import ./frame { Frame }
import ./screens/entries
import ./screens/night
import ./screens/overview
import ./screens/progress
import ./screens/share
import ./screens/summary
import ./screens/weekly

claim before state.erase() { dialog.confirm returned true }

view NotFound(_error: CallError) at else in Frame {
  <title>"Not found · Noise Diary"</title>
  <h1>"There's no such page"</h1>
  <p><a href="/">"Back to the diary"</a></p>
}
