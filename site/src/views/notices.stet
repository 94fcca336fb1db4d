// What the page says when it can't show all that a link's sender saw.

pub view DamagedLink(on.dismiss) {
  <Notice on.dismiss={on.dismiss()}>
    "The draft in this link is damaged, so it wasn't opened. Ask for the link again."
  </Notice>
}

pub view MissingCounts(on.dismiss) {
  <Notice on.dismiss={on.dismiss()}>
    "This view was of an opened file, but these are the made-up counts. Opening the file brings the view back."
  </Notice>
}

view Notice(children: view(), on.dismiss) {
  <div class="alert warning notice">
    <p role="alert">children()</p>
    <button class="ghost small" on.click={on.dismiss()}>"Dismiss"</button>
  </div>
}
