// What the cook has said about shopping for one ingredient.
import ./equivalents { Equivalents }

pub data Supply { equivalents: Equivalents = Equivalents {} }
