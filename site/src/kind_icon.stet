// The picture that stands for a kind of action, wherever one is shown.
import icons { Icon }
import ./actions { Kind }

pub view KindIcon(kind: Kind) {
  match kind {
    :strike | :counter => <Icon name={icons.gavel}/>
    :pat => <Icon name={icons.hand}/>
    :splash => <Icon name={icons.droplets}/>
    :call => <Icon name={icons.megaphone}/>
  }
}
