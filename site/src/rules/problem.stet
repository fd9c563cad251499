// Why a form can't be saved, in the words that it shows her.
pub data Problem { message: Text }
