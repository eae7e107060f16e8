// Says that saved parcels couldn't be read, and offers what's left of them.
import browser
import icons { Icon }
import ../desk

// The notice comes back on the next visit, since it's the only way to the copy.
var hidden_count = 0

fn download() {
  Files.download(File([desk.unread.join("\n\n")], "unread-parcels.txt"))
}

pub view Rescue() {
  if desk.unread.size > @hidden_count {
    <div class="alert warning rescue" role="alert">
      <p>
        <strong>"Your saved parcels couldn't be read."</strong>
        " A copy has been kept, and you can rescue your words from it in any text editor."
      </p>
      <button on.click={download()}><Icon name={icons.download}/>"Download the copy"</button>
      <button class="ghost" on.click={@hidden_count = desk.unread.size}>"Hide for now"</button>
    </div>
  }
}
