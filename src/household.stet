// A household's labels and customs. Only keeping meat and dairy apart is built in.
import ./name { Name }

// Every labeled ingredient has one of these, and so does every meal.
pub type Kind = meat | dairy | pareve

pub table may_serve(meal: Kind, ingredient: Kind) -> Bool {
  _      | :pareve => true
  :meat  | :meat   => true
  :dairy | :dairy  => true
  _      | _       => false
}

// Tags are the household's own words, such as "fish" or "kitniyot".
pub data Label { kind: Kind, tags: List<Name> = [] }

// Something that a label can say, and that a custom can be about.
pub type Mark = kind(Kind) | tag(Name)

pub fn Label.has(self, mark: Mark) -> Bool {
  match mark {
    :kind(kind) => @kind == kind
    :tag(tag) => @tags.has(tag)
  }
}

pub type Scope = dish | meal
pub type Condition = always | on(occasion: Name) | beside(Mark, Scope)

// `wording` is the custom as the cook wrote it.
pub data Custom { wording: Text, avoided: Mark, condition: Condition }

pub data Household { tags: List<Name> = [], occasions: List<Name> = [], customs: List<Custom> = [] }
