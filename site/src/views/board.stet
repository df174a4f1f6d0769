// The priority columns, and a card for each user.
import extra/sortable
import ../cards
import ../display { number, part_of_whole, with_unit }
import ../rules/network { Column, column_count }
import ../rules/portions
import ../screen
import ../water
import ../words { percent }
import ./symbols { BelowIcon, Change, KindIcon, LimitIcon, Minimum, tone }

pub view Board() {
  <div class="board">
    for column in 0..column_count { <PriorityColumn column={column}/> }
  </div>
}

view PriorityColumn(column: Column) {
  live total = display.plan.columns[column]
  live is_empty = water.shown.network.users.all(
    user => user.column != column and portions.portion(user, column) == 0
  )

  <section class="priority column-{column + 1}">
    <header>
      <span class="rank">"{column + 1}"</span>
      <h2>{words.column_title(column)}</h2>
      <p class="total">
        if @is_empty { "Drop a card here" } else { {part_of_whole(@total)} }
      </p>
    </header>
    <sortable.Column board={cards.board} index={column} label="Priority {column + 1}" class="cards">
      view row(user) { <Card id={user.id}/> }
    </sortable.Column>
    <ServedMinimums column={column}/>
  </section>
}

// These come after the cards, so that none shifts under a held card when the list changes.
view ServedMinimums(column: Column) {
  live users = water.shown.network.users.filter(
    user => portions.is_split(user) and user.minimum_column == column
  )

  if @users.is_empty() { return }

  <div class="served-minimums">
    <h3>"Minimums served here"</h3>
    <ul>
      for user in @users {
        at = water.shown.network.position_of(user.id) else continue
        <li>
          if water.shown.lack(at) > 0 { <BelowIcon/> }
          <button class="link" on.click={screen.ask_about(user.id)}>{user.name}</button>
          <span class="served">" {part_of_whole(display.plan.users[at].minimum)}"</span>
        </li>
      }
    </ul>
  </div>
}

view Card(id: Size) {
  network = water.shown.network
  at = network.position_of(id) else return
  (user, delivery, cause) = (network.users[at], water.shown.delivery(at), water.causes[at])
  shown = display.plan.users[at]

  <article
    class="user {tone(cause.limit)}"
    class.subject={water.subject == at}
    class.below={water.shown.lack(at) > 0}
    data-user={user.name}
    on.click={screen.ask_about(id)}
  >
    <h3>
      <KindIcon kind={user.kind}/><button class="plain name">{user.name}</button>
    </h3>
    <p class="figures">
      <span class="delivery">
        <b>{number(shown.demand.part)}</b>" of {with_unit(shown.demand.whole)}"
      </span>
      <span class="share">{percent(delivery, user.demand)}</span>
    </p>
    <div class="gauge"><div style.width="{F64(delivery) * 100.0 / F64(user.demand)}%"></div></div>
    if user.minimum > 0 { <Minimum at={at}/> }
    <p class="limit">
      <LimitIcon limit={cause.limit}/>
      <strong>{words.limit_title(cause.limit)}</strong>
      <Change user={at}/>
      <span class="detail">
        for row, line in words.detail_lines(network, user, cause, shown.owed, with_unit) key row {
          <span>"{line} "</span>
        }
      </span>
    </p>
  </article>
}
