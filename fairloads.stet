// Shares out tanker loads of water, raising the worst-served neighborhoods first.
