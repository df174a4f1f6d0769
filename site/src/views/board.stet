// The priority columns, and a card for each user.
import extra/sortable
import ../exercise
import ../rules/network { Column, column_count }
import ../words { liters, percent }
import ./symbols { Change, KindIcon, LimitIcon, Minimum, tone }

pub view Board() {
  <div class="board">
    for column in 0..column_count { <PriorityColumn column={column}/> }
  </div>
}

view PriorityColumn(column: Column) {
  live demand =
    exercise.shown.network.users.filter(user => user.column == column).sum(user => Int(user.demand))
  live delivered = exercise.shown.balance().by_column[column]

  <section class="priority column-{column + 1}">
    <header>
      <span class="rank">"{column + 1}"</span>
      <h2>{words.column_title(column)}</h2>
      <p class="total">
        if @demand == 0 {
          "Drop a card here"
        } else {
          "{@delivered.with_commas()} of {liters(@demand)}"
        }
      </p>
    </header>
    <sortable.Column
      board={exercise.board}
      index={column}
      label="Priority {column + 1}"
      class="cards"
    >
      view row(user) { <Card id={user.id}/> }
    </sortable.Column>
  </section>
}

view Card(id: Size) {
  network = exercise.shown.network
  at = network.position_of(id) else return
  (user, delivery, cause) = (network.users[at], exercise.shown.delivery(at), exercise.causes[at])

  <article
    class="user {tone(cause.limit)}"
    class.subject={exercise.subject == at}
    class.below={exercise.shown.lack(at) > 0}
    data-user={user.name}
    on.click={exercise.ask_about(id)}
  >
    <h3>
      <KindIcon kind={user.kind}/><button class="plain name">{user.name}</button>
    </h3>
    <p class="figures">
      <span class="delivery"><b>{delivery.with_commas()}</b>" of {liters(user.demand)}"</span>
      <span class="share">{percent(delivery, user.demand)}</span>
    </p>
    <div class="gauge"><div style.width="{F64(delivery) * 100.0 / F64(user.demand)}%"></div></div>
    <Minimum at={at}/>
    <p class="limit">
      <LimitIcon limit={cause.limit}/>
      <strong>{words.limit_title(cause.limit)}</strong>
      <Change user={at}/>
      <span class="detail">
        for row, line in words.detail_lines(network, user, cause) key row { <span>"{line} "</span> }
      </span>
    </p>
  </article>
}
