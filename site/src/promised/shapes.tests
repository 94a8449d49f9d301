// The grammar as it was released, which players' saved seasons rely on. It's a copy on purpose, so
// don't edit it along with grammar.stet. It may only ever gain shapes.
import ../vocabulary { Amount, Complement, Form, Number, Person, Role }

type Slot = subject | partner | aside | object

type Step =
  | start
  | phrase(Slot)
  | noun(Slot, determiner: Amount?)
  | after_subject
  | after_modal
  | verb
  | quality
  | predicate
  | after_object
  | after_clause
  | after_coordinator

pub type Reading { step: Step = :start, subject: Person? = none }

pub fn Reading.new() -> Reading { Reading {} }

pub fn Reading.is_complete(self) -> Bool { @step is :after_object | :after_clause }

pub fn Reading.follow(self, role: Role) -> Reading? {
  match (@step, role) {
    (:start, :interjection) => self
    (:start, :verb(_, _) | :early_adverb) => @in_verb(role)
    (:after_coordinator, :verb(_, _) | :early_adverb | :modal) => @in_verb(role)
    (:start | :after_coordinator, _) => @in_phrase(:subject, role)
    (:phrase(slot), _) => @in_phrase(slot, role)
    (:noun(slot, determiner), _) => @in_noun(slot, determiner, role)
    (:after_subject, :pairing) => @at(:phrase(:partner))
    (:after_subject, :preposition) => @at(:phrase(:aside))
    (:after_modal, :negation | :early_adverb) => self
    (:after_subject | :after_modal | :verb, _) => @in_verb(role)
    (:quality, :adjective) => @at(:after_clause)
    (:quality, _) => none
    (:predicate, _) => @in_predicate(role)
    (:after_object, :pairing) => @at(:phrase(:object))
    (:after_object | :after_clause, _) => @in_tail(role)
  }
}

fn Reading.at(self, step: Step) -> Reading { Reading { ..self, step } }

fn Reading.in_phrase(self, slot: Slot, role: Role) -> Reading? {
  match (slot, role) {
    (_, :determiner(amount)) => @at(:noun(slot, amount))
    (:subject, :subject_pronoun(person)) => Reading { step: :verb, subject: person }
    (:partner, :subject_pronoun(_)) => Reading { step: :verb, subject: :plural }
    (:aside, :object_pronoun) => @at(:verb)
    (:object, :object_pronoun) => @at(:after_object)
    else => @in_noun(slot, none, role)
  }
}

fn Reading.in_noun(self, slot: Slot, determiner: Amount?, role: Role) -> Reading? {
  match role {
    :modifier => @at(:noun(slot, determiner))
    :noun(number) if goes_with(determiner, number) => @after_noun(slot, number)
    else => none
  }
}

fn Reading.after_noun(self, slot: Slot, number: Number) -> Reading {
  match slot {
    :subject if number != :plural => Reading { step: :after_subject, subject: :third }
    :subject | :partner => Reading { step: :after_subject, subject: :plural }
    :aside => @at(:after_subject)
    :object => @at(:after_object)
  }
}

fn Reading.in_verb(self, role: Role) -> Reading? {
  match role {
    :early_adverb => @at(:verb)
    :modal if @subject is not none => Reading { step: :after_modal, subject: none }
    :verb(form, complement) if agrees(form, @subject) => @at(step_for(complement))
    else => none
  }
}

fn Reading.in_predicate(self, role: Role) -> Reading? {
  match role {
    :negation | :early_adverb => self
    :adjective | :place_adverb => @at(:after_clause)
    :preposition => @at(:phrase(:object))
    else => @in_phrase(:object, role)
  }
}

fn Reading.in_tail(self, role: Role) -> Reading? {
  match role {
    :adverb => @at(:after_clause)
    :preposition => @at(:phrase(:object))
    :coordinator => @at(:after_coordinator)
    :subordinator => Reading { step: :phrase(:subject) }
    else => none
  }
}

table step_for(complement: Complement) -> Step {
  :nothing   => :after_clause
  :object    => :phrase(:object)
  :quality   => :quality
  :predicate => :predicate
}

table goes_with(determiner: Amount?, number: Number) -> Bool {
  none               | :plural or :mass   => true
  some(:one)         | :singular          => true
  some(:one_or_mass) | :singular or :mass => true
  some(:several)     | :plural            => true
  some(:any_amount)  | _                  => true
  _                  | _                  => false
}

table agrees(form: Form, subject: Person?) -> Bool {
  :base or :be           | none          => true
  :past                  | some(_)       => true
  :base or :am or :was   | some(:first)  => true
  :third or :was         | some(:third)  => true
  :base or :are or :were | some(:plural) => true
  _                      | _             => false
}
