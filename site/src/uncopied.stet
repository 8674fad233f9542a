// The dialog that shows a link when the browser won't copy it.
import browser
import widgets/dialog { Dialog }

fn select_all(event: BasicEvent) {
  target = browser.event_of(event.handle)?.target else return
  if target.as<HTMLTextAreaElement>() is some(field) { field.select() }
}

pub view Uncopied(link: Str, on.close) {
  <Dialog aria-label="Copy the link by hand" on.close={on.close()}>
    <h2>"Copy the link by hand"</h2>
    <label>
      "The browser wouldn't copy this link."
      <textarea readonly autofocus rows="4" value={link} on.focus={select_all(event)}></textarea>
    </label>
    <footer><button class="primary" on.click={on.close()}>"Done"</button></footer>
  </Dialog>
}
