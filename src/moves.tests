// The moves that generated histories are made of. hub.tests plays them on a bare Hub, and
// scenes/histories.tests on the whole broker.
import ./contacts { Action }
import ./hub { PartyChange }
import ./model { Group, Look, Model, Who }

pub type Move =
  | regroup(Group)           // Each of these publishes the group as their party.
  | claim_party(Who, Group)  // Only one does.
  | change_look(Who, Look)
  | keep_party(Who, Look)  // The same, with `party=*`.
  | change_contact(Who, Action, Who)
  | join(Who, Who)
  | remove(Who, Who?)  // With none, they leave.
  | disconnect(Who)
  | reconnect(Who)
  | power_cut  // Everyone reconnects afterward.

// What a history is played on. The model has already taken each of these steps but `sign_in`, and
// `reply` is the one that it gave. A level may edit it, as to record the lines that it has read.
pub trait Level {
  sign_in(edit self, edit model: Model, who: Who)
  sign_out(edit self, edit model: Model, who: Who)
  restart(edit self)
  publish(edit self, edit model: Model, who: Who, keeps_party: Bool)
  change_party(edit self, edit model: Model, who: Who, change: PartyChange, reply: Text)
  change_contact(edit self, edit model: Model, who: Who, action: Action, other: Who, reply: Text)
}

// A player who is offline makes no party request. Their look and party are published once they're
// back.
pub fn play<L: Level>(edit model: Model, edit level: L, move: Move) {
  match move {
    :regroup(group) => for who in group { play(edit model, edit level, :claim_party(who, group)) }
    :claim_party(who, group) => {
      model.people[who].party = Set.of(group + [who])
      if model.is_online(who) { level.publish(edit model, who, false) }
    }
    :change_look(who, look) => {
      model.people[who].set_look(look)
      if model.is_online(who) { level.publish(edit model, who, false) }
    }
    :keep_party(who, look) => if model.is_online(who) {
      model.people[who].set_look(look)
      level.publish(edit model, who, true)
    }
    :change_contact(who, action, other) => {
      reply = model.change_contact(who, action, other)
      level.change_contact(edit model, who, action, other, reply)
    }
    :join(who, friend) => if model.is_online(who) {
      reply = model.join(who, friend)
      level.change_party(edit model, who, :join(friend.player_name()), reply)
    }
    :remove(who, companion) => if model.is_online(who) {
      reply = model.remove(who, companion)
      change = companion.map(other => PartyChange.remove(other.player_name())) else :leave
      level.change_party(edit model, who, change, reply)
    }
    :disconnect(who) => {
      model.set_online(who, false)
      level.sign_out(edit model, who)
    }
    :reconnect(who) => {
      level.sign_in(edit model, who)
      model.set_online(who, true)
      level.publish(edit model, who, false)
    }
    :power_cut => {
      for who in Who.all { model.set_online(who, false) }
      level.restart()
      for who in Who.all { play(edit model, edit level, :reconnect(who)) }
    }
  }
}
