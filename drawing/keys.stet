// The modifier keys that were down for a sample. Each tool gives them its own meaning.
pub data Keys { shift: Bool, alt: Bool }
