// A user's own account.
import editing { Draft }
import widgets/toasts
import ../../src/account { Profile }
import ./layout { Field, Shell }

view AccountScreen() at "/account" in Shell {
  live profile = await Server.account.my_profile()
  live is_planner = await Server.account.is_planner()

  <title>"Your account"</title>
  <h1>"Your account"</h1>
  <div class="columns">
    <ProfileForm profile={@profile} is_label={not @is_planner}/>
    <PasswordForm/>
  </div>
}

view ProfileForm(profile: Profile, is_label: Bool) {
  var draft = Draft.of(profile)

  <form
    class="card"
    edits={edit @draft}
    key={1}
    on.submit={
      await Server.account.update_profile(form)
      toasts.show("Saved", kind: :success)
    }
  >
    <Field label="Name" value={edit @draft.name} required/>
    if is_label {
      <Field
        label="Contact details for partners"
        value={edit @draft.contact}
        placeholder="An email address, a phone number or a website"
      />
      <p class="muted">
        "Another label sees these once you're in a confirmed batch together, and not before. "
        "The mill sees your name, but not your contact details."
      </p>
    }
    <button class="primary">"Save"</button>
  </form>
}

view PasswordForm() {
  var is_changed = false

  <form
    class="card"
    on.submit={
      @is_changed = false
      await Server.account.change_password(form)
      form.reset()
      @is_changed = true
    }
  >
    <Field
      label="Current password"
      name="old_password"
      type="password"
      required
      autocomplete="current-password"
    />
    <Field
      label="New password"
      name="new_password"
      type="password"
      required
      autocomplete="new-password"
    />
    <button>"Change password"</button>
    <p role="status">
      if @is_changed { "Your password has been changed." }
    </p>
  </form>
}
