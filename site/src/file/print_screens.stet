// The receipt and the slip, as they go on paper.
import icons { Icon }
import /src/printouts { Heading }
import ../display { day }
import ../journey { SlipContents }
import ../layout { StaffLayout }
import ../wording { LanguageLink, errand, named, say }

view ReceiptScreen(number: Int) at "/files/{number}/receipt" in StaffLayout {
  live receipt = await Server.printouts.receipt(number)

  <Toolbar number={number}/>
  <Printout title={say(:receipt)} heading={@receipt.heading}>
    <h2>
      {say(if @receipt.papers.is_empty() { :received_nothing } else { :received })}
    </h2>
    <ul>
      for i, paper in @receipt.papers key i { <li>{named(paper.name, paper.nepali_name)}</li> }
    </ul>
  </Printout>
}

view SlipScreen(
  number: Int,
  slip_number: u32,
) at "/files/{number}/slips/{slip_number}" in StaffLayout {
  live printed = await Server.printouts.slip(number, slip_number)
  live slip = @printed.slip

  <Toolbar number={number}/>
  <Printout title={say(:return_slip(slip_number))} heading={@printed.heading}>
    if not @printed.is_current { <p class="alert warning">{say(:old_slip)}</p> }
    <h2>{errand(@slip.steps.size)}</h2>
    <SlipContents slip={@slip}/>
    <p>{say(:promise)}</p>
    <p class="muted">{say(:issued_by(@printed.issued_by))}</p>
  </Printout>
}

view Toolbar(number: Int) {
  <div class="row toolbar">
    <a class="button ghost" href="/files/{number}">
      <Icon name={icons.arrow_left}/>"Back to the file"
    </a>
    <span class="end"><LanguageLink/></span>
    <button class="primary" on.click={Window.print()}>
      <Icon name={icons.printer}/>"Print"
    </button>
  </div>
}

view Printout(title: Str, heading: Heading, children: view()) {
  live file = say(:file("{heading.number}"))

  <title>"{title} · {@file}"</title>
  <article class="printout light">
    <div class="letterhead">
      <p>{named(heading.office.name, heading.office.nepali_name)}</p>
      <h1>{title}</h1>
    </div>
    <div class="particulars">
      <p><strong>{heading.applicant.name}</strong><span>{heading.applicant.address}</span></p>
      <p>
        <strong>"{@file} · {named(heading.service.name, heading.service.nepali_name)}"</strong>
        <span>{day(heading.at)}</span>
      </p>
    </div>
    children()
    <div class="tracking">
      <p>{say(:check_first)}</p>
      <p class="code">{heading.code}</p>
      if not heading.office.website.is_empty() { <p>{heading.office.website}</p> }
      if not heading.office.phone.is_empty() { <p>{say(:phone(heading.office.phone))}</p> }
    </div>
  </article>
}
