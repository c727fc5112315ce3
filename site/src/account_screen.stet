// A user's own account.
import editing { Draft }
import ../../src/account
import ../../src/account { UserName }
import ../../src/choir
import ./layout { Field, Shell }

view AccountScreen() at "/account" in Shell {
  live me = await Server.choir.me()

  <title>"Your account"</title>
  <h1>"Your account"</h1>
  <NameForm name={@me.name}/>
  <PasswordForm/>
}

// What's typed isn't kept on the device, so that the field always starts with their present name.
view NameForm(name: UserName) {
  var draft = Draft.of(name)
  var is_changed = false

  <form
    class="card short-form"
    edits={edit @draft}
    key="own name"
    data-never-store=""
    on.input={@is_changed = false}
    on.submit={
      @is_changed = false
      await Server.account.change_name(form)
      @is_changed = true
    }
  >
    <Field label="Name" value={edit @draft} required autocomplete="name"/>
    <button class="primary">"Change name"</button>
    <p role="status">
      if @is_changed { "Your name has been changed." }
    </p>
  </form>
}

view PasswordForm() {
  var is_changed = false

  <form
    class="card short-form"
    on.submit={
      @is_changed = false
      await Server.account.change_password(form)
      form.reset()
      @is_changed = true
    }
  >
    <Field
      label="Current password"
      name="old_password"
      type="password"
      required
      autocomplete="current-password"
    />
    <Field
      label="New password"
      name="new_password"
      type="password"
      required
      autocomplete="new-password"
    />
    <button class="primary">"Change password"</button>
    <p role="status">
      if @is_changed { "Your password has been changed." }
    </p>
  </form>
}
