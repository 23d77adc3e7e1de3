// Where an applicant checks their file.
import /src/tracking { Progress }
import ../display { day }
import ../forms { Field }
import ../journey { SlipContents }
import ../layout { PublicLayout }
import ../wording { errand, named, say }

view TrackingScreen() at "/track" in PublicLayout {
  var found: Progress? = none

  <title>{say(:check_file)}</title>
  <h1>{say(:check_file)}</h1>
  <form
    class="card"
    data-never-store=""
    on.submit={
      @found = none
      @found = await Server.tracking.find(form)
    }
  >
    <Field
      label={say(:code)}
      name="code"
      inputmode="numeric"
      placeholder="0000 0000 0000 0000"
      autocomplete="off"
      required
    />
    <button class="primary">{say(:check)}</button>
  </form>
  if @found is some(progress) { <ProgressCard progress={progress}/> }
}

view ProgressCard(progress: Progress) {
  <div class="card stack">
    <hgroup>
      <h2>
        "{say(:file("{progress.number}"))} · {named(progress.service.name, progress.service.nepali_name)}"
      </h2>
      <p>{day(progress.since)}</p>
    </hgroup>
    match progress.news {
      :being_checked(answered, desks) => <p class="alert primary" role="status">
        {say(:being_checked(answered, desks))}
      </p>
      :being_decided => <p class="alert primary" role="status">{say(:being_decided)}</p>
      :completed => <p class="alert success" role="status">{say(:completed)}</p>
      :withdrawn => <p class="alert" role="status">{say(:withdrawn)}</p>
      :returned(slip) => {
        <p class="alert warning" role="status">{errand(slip.steps.size)}</p>
        <SlipContents slip={slip}/>
      }
    }
  </div>
}
