// A build's contractors. The homeowner invites, edits and removes them here.
import editing { Draft }
import icons { Icon }
import router
import widgets/dialog
import ../../share/days { short }
import ../../src/crew { ContractorDetails }
import ../../src/schedule { CrewMember, Schedule }
import ./build_frame { BuildFrame }
import ./layout { Field }

view CrewScreen(build_id: Text) at "/builds/{build_id}/crew" in BuildFrame {
  live build = await Server.schedule.get(build_id)
  live members = @build.crew.filter(member => member.presence is not :removed)
  var is_inviting = false

  <header>
    <h2>"Crew"</h2>
    if @build.is_mine {
      <button class="primary" on.click={@is_inviting = true}>"Invite a contractor"</button>
    }
  </header>
  if @members.is_empty() {
    <p class="empty">
      "Invite each of your tradespeople. They'll mark the days that they can come."
    </p>
  }
  <div class="cards">
    for member in @members { <MemberCard build={@build} member={member}/> }
  </div>
  if @is_inviting {
    <InviteDialog build_id={build_id} on.close={@is_inviting = false}/>
  }
}

view MemberCard(build: Schedule, member: CrewMember) {
  var is_editing = false

  <div class="card stack member trade-{member.color}">
    <div class="row">
      <hgroup><h3>{member.name}</h3><p>{member.trade}</p></hgroup>
      if member.is_me { <span class="badge end">"You"</span> }
      if member.presence is :invited { <span class="badge warning end">"Not joined yet"</span> }
      if member.presence is :declined { <span class="badge danger end">"Declined"</span> }
    </div>
    if member.details is some(details) {
      <p class="contact"><Icon name={icons.mail}/>"{details.email}"</p>
      if not details.phone.is_blank() {
        <p class="contact">
          <Icon name={icons.phone}/><a href="tel:{details.phone}">{details.phone}</a>
        </p>
      }
      if member.presence is :joined {
        <p class="contact-days">
          <Icon name={icons.calendar_days}/>
          <a href="/builds/{build.id}/crew/{member.id}">{days_summary(member)}</a>
        </p>
      }
      if @is_editing {
        <EditDialog
          build_id={build.id}
          member={member}
          saved={details}
          on.close={@is_editing = false}
        />
      }
    }
    if build.is_mine {
      <div class="row actions">
        <button class="small ghost" aria-label="Edit {member.name}" on.click={@is_editing = true}>
          "Edit"
        </button>
        <button
          class="small ghost"
          aria-label="Remove {member.name}"
          on.click={
            detail = "They'll no longer see this build."
            if await dialog.confirm(
              "Remove {member.name}?",
              detail: detail,
              accept: "Remove",
              is_destructive: true,
            ) {
              await Server.crew.remove(build.id, member.id)
            }
          }
        >
          "Remove"
        </button>
      </div>
    } else if member.is_me {
      <div class="row actions"><LeaveButton build={build} member={member}/></div>
    }
  </div>
}

view LeaveButton(build: Schedule, member: CrewMember) {
  fn leave() {
    detail = "You'll no longer see it, unless you're invited again."
    if await dialog.confirm(
      "Leave {build.name}?",
      detail: detail,
      accept: "Leave",
      is_destructive: true,
    ) {
      await Server.crew.leave(build.id, member.id)
      router.push("/")
    }
  }

  <button class="small ghost" on.click={await leave()}>"Leave this build"</button>
}

fn days_summary(member: CrewMember) -> Text {
  next = member.spare.first() else return "No spare days"
  "{member.spare.size.with_noun("spare day", "spare days")}, from {short(next)}"
}

view InviteDialog(build_id: Text, on.close) {
  var draft = Draft<ContractorDetails>.blank()

  <dialog.Dialog aria-label="Invite a contractor" on.close={on.close()}>
    <form
      edits={edit @draft}
      key={build_id}
      on.submit={
        _ = await Server.crew.invite(build_id, form)
        on.close()
      }
    >
      <h2>"Invite a contractor"</h2>
      <ContractorFields details={edit @draft}/>
      <p class="muted">"Doing some of the work yourself? Enter your own address."</p>
      <footer>
        <button type="button" on.click={on.close()}>"Cancel"</button>
        <button class="primary">"Send invitation"</button>
      </footer>
    </form>
  </dialog.Dialog>
}

view EditDialog(build_id: Text, member: CrewMember, saved: ContractorDetails, on.close) {
  var draft = Draft.of(saved)

  <dialog.Dialog aria-label="Edit a contractor" on.close={on.close()}>
    <form
      edits={edit @draft}
      key={member.id}
      on.submit={
        await Server.crew.update(build_id, member.id, form)
        on.close()
      }
    >
      <h2>"Edit {saved.name}"</h2>
      <ContractorFields details={edit @draft}/>
      <footer>
        <button type="button" on.click={on.close()}>"Cancel"</button>
        <button class="primary">
          if member.presence is :declined { "Invite again" } else { "Save" }
        </button>
      </footer>
    </form>
  </dialog.Dialog>
}

view ContractorFields(edit details: Draft<ContractorDetails>) {
  <Field label="Name" value={edit @details.name} required autocomplete="off" autofocus/>
  <Field label="Trade" value={edit @details.trade} required placeholder="Electrician"/>
  <Field label="Email" value={edit @details.email} type="email" required autocomplete="off"/>
  <Field label="Phone (optional)" value={edit @details.phone} type="tel" autocomplete="off"/>
}
