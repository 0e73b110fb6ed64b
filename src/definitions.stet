// Reads a sentence that says what the offer's plain days are, such as "Days means business days".
