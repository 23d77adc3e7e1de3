// What a new office sees until it has a service.
import router
import /src/sample

pub view FirstSteps(may_set_up: Bool) {
  if not may_set_up {
    <p class="empty">
      "The chief officer hasn't listed any services yet, so no file can be opened."
    </p>
    return
  }

  <div class="card stack">
    <h2>"Set up your office"</h2>
    <ol class="first-steps">
      <li>"List the " <a href="/catalog/places">"places"</a> " that issue documents."</li>
      <li>
        "List the "
        <a href="/catalog/documents">"documents"</a>
        ", and which others it takes to get each."
      </li>
      <li>
        "Invite your "
        <a href="/people">"staff"</a>
        ", and seat them at "
        <a href="/catalog/desks">"desks"</a> "."
      </li>
      <li>"List the " <a href="/catalog/services">"services"</a> " that people apply for."</li>
    </ol>
    <div class="row">
      <button
        class="primary"
        on.click={
          await Server.sample.load()
          router.push("/catalog/documents")
        }
      >
        "Start from a sample"
      </button>
      <p class="muted">"It covers citizenship and passports. Check it against your own rules."</p>
    </div>
  </div>
}
