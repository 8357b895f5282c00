// Players take their seats, between games.
part of house

pub fn House.join(edit self, player: Name) -> List<Message> {
  // A newcomer would see inside the bundles, and might be the selkie on a second connection.
  claim if old @game is some(game) and not game.is_over() {
    fails :game_under_way and self == old self
  }

  claim @game == old @game

  @check_seat_is_free()
  @seat(player, :spirit)
}

fn House.summon(edit self, part: Part) -> List<Message> {
  @check_seat_is_free()
  @seat(@free_computer(), part)
}

fn House.check_seat_is_free(self) {
  if @is_playing() { fail Refusal.game_under_way }
  if @members.size > max_spirits { fail Refusal.house_full }
}

fn House.seat(edit self, player: Name, part: Part) -> List<Message> {
  proved require not @is_playing()

  match part {
    :selkie => @members.insert(0, player)
    :spirit => @members.push(player)
  }

  hint = if @members.size > 1 {
    "Type start when everyone is here."
  } else {
    "To play against the computer, type: summon spirit, or summon selkie"
  }

  @to_all("{player} comes in. {@roll_call()}\n{hint}")
}

fn House.free_computer(self) -> Name {
  name.computers.first_where(each => not @members.has(each))
    else panic("a person and the seat to be filled leave room for only three computer players")
}

fn House.make_selkie(edit self, player: Name) -> List<Message> {
  if @is_playing() { fail Refusal.game_under_way }
  @members.retain(member => member != player)
  @members.insert(0, player)
  @to_all(@roll_call())
}
