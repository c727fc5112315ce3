// Who sings in each section. A director also lets newcomers in here, and moves people.
import avatar { Avatar }
import icons { Icon }
import widgets/menus
import ../../share/voices { Voice }
import ../../src/choir { Newcomer, Singer }
import ./layout { Shell }

view ChoirScreen() at "/choir" in Shell {
  live me = await Server.choir.me()
  live singers = await Server.choir.singers()

  <title>"The choir"</title>
  <header>
    <hgroup>
      <h1>"The choir"</h1>
      <p>"Anyone in a section can take its turn. The sopranos have the melody."</p>
    </hgroup>
    if @me.is_director { <a class="button" href="/people">"Invite someone"</a> }
  </header>
  <div class="sections">
    for voice in Voice.all {
      <SectionCard
        voice={voice}
        singers={@singers.filter(singer => singer.section == voice)}
        may_move={@me.is_director}
      />
    }
  </div>
  if @me.is_director { <Newcomers/> }
}

view SectionCard(voice: Voice, singers: List<Singer>, may_move: Bool) {
  <section class="card section-card {voice.name}" aria-label={voice.section}>
    <h2>{voice.section}</h2>
    if singers.is_empty() { <p class="muted">"Nobody yet"</p> }
    <ul class="list" tabindex="-1">
      for singer in singers {
        <li>
          <Avatar name={singer.name}/>
          <div class="name">{singer.name}</div>
          if may_move { <MoveMenu singer={singer}/> }
        </li>
      }
    </ul>
  </section>
}

view MoveMenu(singer: Singer) {
  <menus.Menu class="ghost icon small" aria-label="Move {singer.name}">
    view label() { <Icon name={icons.ellipsis}/> }
    for voice in Voice.all if voice != singer.section {
      <menus.MenuItem on.click={await Server.choir.seat(singer.id, voice)}>
        "Move to the {voice.singers}"
      </menus.MenuItem>
    }
    <menus.MenuItem on.click={await Server.choir.seat(singer.id, none)}>
      "Take out of the {singer.section.singers}"
    </menus.MenuItem>
  </menus.Menu>
}

view Newcomers() {
  live newcomers = Server.choir.newcomers()

  <section class="newcomers">
    <hgroup>
      <h2>"Not in a section"</h2>
      <p>"Until you give them one, singers can't see the relays."</p>
    </hgroup>
    if @newcomers is some(newcomers) {
      if newcomers.is_empty() {
        <p class="empty">"Everyone who has joined has a section."</p>
      }
      <ul class="list" tabindex="-1">
        for newcomer in newcomers { <NewcomerRow newcomer={newcomer}/> }
      </ul>
    }
  </section>
}

view NewcomerRow(newcomer: Newcomer) {
  <li>
    <Avatar name={newcomer.name}/>
    <div class="name">{newcomer.name}<small>{newcomer.email}</small></div>
    if newcomer.is_director { <span class="badge">"Director"</span> }
    if newcomer.asked_for is some(voice) {
      <span class="badge voice-badge {voice.name}">"Sings {voice.name}"</span>
    }
    <span class="row">
      for voice in Voice.all {
        <button
          class="small"
          aria-label="Put {newcomer.email} in the {voice.singers}"
          on.click={await Server.choir.seat(newcomer.id, voice)}
        >
          {voice.title}
        </button>
      }
    </span>
  </li>
}
