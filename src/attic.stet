// The round before the vote, in which everyone invents at once.
