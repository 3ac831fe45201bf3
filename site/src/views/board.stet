// The working screen.
import ./queue_column { QueueColumn }

pub view Board() {
  <div class="board"><QueueColumn/></div>
}
