// Why a file of either kind was refused. The reason is a sentence for the manager.
pub data Unreadable { reason: Text }
